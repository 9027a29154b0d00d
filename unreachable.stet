// Marks a case that the claims rule out. Nothing meets `false`, so each call is proved never to be
// made. A plain index or subtraction would leave a guard, which an importer's release refuses.
pub fn unreachable() -> never {
  proved require false

  panic("a FairQueue's records disagree")
}
