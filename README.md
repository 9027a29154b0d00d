# fairqueue
A fair queue for unlimited callers in fixed space. Each caller is dealt a few shared queues, so that one flood harms few neighbors.
