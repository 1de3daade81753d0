# Does what README.md tells a new user to do: makes an empty project, and adds the package to it.
# A script sources this from the package's folder, which is then $package. It's left in the new
# project, which is removed when it exits.

package=$PWD
scratch=$(mktemp -d)
trap 'rm -rf "$scratch"' EXIT

cd "$scratch"
stet new user tool empty
cd user
stet add "$package" local/ladder
