# A script sources this to move into a new project that has added the package, as a user would.
# $package is then the package's folder.
package=$PWD
work=$(mktemp -d)
trap 'rm -rf "$work"' EXIT
stet new "$work/user" tool empty >/dev/null
cd "$work/user"
stet add "$package" local/fairqueue >/dev/null

# Releases src/main.stet, runs what was released, and leaves its output in the file `printed`.
release_and_run() {
  stet release
  out/main >printed
}
