# What the scripts in this folder share. It has no #! line, so it isn't run as a test.

# expect_text TEXT [FILE] ends the script unless the text is in the file, which is `out` by default.
expect_text() {
  grep -qF -- "$1" "${2:-out}" && return
  echo "expected '$1' in ${2:-out}, but got:"
  head -n 20 "${2:-out}"
  echo ...
  tail -n 40 "${2:-out}"
  exit 1
}
