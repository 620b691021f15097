# What the scripts here share. It has no #! line, so it isn't run as a test.

# An awk function that spells a number in letters, since names have no digits. The ending keeps it
# from naming a family.
word='function word(n,  s) { s = ""; do { s = s sprintf("%c", 97 + n % 26); n = int(n / 26) } while (n); return s "us" }'

expect_equal() { [ "$1" = "$2" ] || { echo "expected '$2', but got '$1'"; exit 1; }; }
