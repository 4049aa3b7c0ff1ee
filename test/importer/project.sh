# A script sources this to use the package as its users do. It's then in an empty project that has
# added the package, and that's removed when the script ends.
#
# The Stet files beside this one only compile in such a project. Their names end in .txt, so that
# the package's own checks and `stet review` leave them out.

package=$PWD
work=$(mktemp -d)
trap 'rm -rf "$work"' EXIT

mkdir "$work/app"
cd "$work/app"
stet new . tool empty
stet add "$package" me/everyscale

# Prints README.md's code in the language $1 that's under the heading $2.
readme_code() {
  awk -v fence='```'"$1" -v heading="## $2" '
    /^## / { is_here = $0 == heading }
    /^```/ { is_inside = is_here && $0 == fence; next }
    is_inside
  ' "$package/README.md"
}
