# Helpers for scripts that use the package from a new program. Source this from the package's folder.

package=$PWD
scratch=$(mktemp -d)
trap 'rm -rf "$scratch"' EXIT

# Prints the README's block in a language, which is stet for the example and text for its output.
readme_block() {
  awk -v fence='```'"$1" '/^```/ { inside = ($0 == fence); next } inside' "$package/README.md"
}

# Runs stet with the given arguments in a new program, whose source comes from standard input. As on
# a teammate's machine, the cache is empty: it doesn't even have what `stet add` worked out.
in_new_caller() (
  cd "$(mktemp -d "$scratch/XXXXXX")"
  cat > main.stet
  export STET_CACHE=$PWD/cache-for-add
  stet new caller tool empty > /dev/null
  cd caller
  stet add "$package" units/ladder
  mv ../main.stet src/main.stet

  mkdir ../empty-cache
  STET_CACHE=$PWD/../empty-cache stet "$@"
)
