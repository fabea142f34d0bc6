# What the scripts in this folder share.

# Prints the JSON of a district that's described on standard input, in the words of district.awk.
# Its arguments are awk's, as in `-v schools=20`.
write_district() { awk "$@" -f /dev/stdin -f "$(dirname "$0")/district.awk"; }

# Each takes a pattern and a report, and adds up the lines that match, in cents.
cents() { add_up_dollars 1 "$@"; }
premium_cents() { add_up_dollars 2 "$@"; }

# A line's first sum of dollars is its amount, and its second is its premium.
add_up_dollars() {
  grep "$2" "$3" | tr -d ',.)' |
    awk -F '$' -v nth="$1" '{ sum += $(nth + 1) } END { printf "%.0f\n", sum }'
}
