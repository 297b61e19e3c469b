# What the scripts here share. They read it with `.`, from the package's folder.

# Makes a program that adds the package as a user's would, and moves into its folder. That's removed
# when the script ends.
make_importer() {
  package=$(pwd)
  folder=$(mktemp -d)
  trap 'rm -rf "$folder"' EXIT

  stet new "$folder/painter" tool empty
  cd "$folder/painter"
  stet add "$package" local/composite
}

# Ends the script with this message, the program, and what stet wrote to `report` about it.
fail() {
  echo "$1"
  cat src/main.stet report
  exit 1
}
