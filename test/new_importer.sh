# Other scripts source this. It leaves them in a new, empty program that has added the package, whose
# folder is $package. The program is removed when the script ends.
package=$PWD
folder=$(mktemp -d)
trap 'rm -rf "$folder"' EXIT
stet new "$folder/app" tool empty
cd "$folder/app"
stet add "$package" scope/networks
rm -f src/*.tests
