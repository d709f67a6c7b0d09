# The ring of 1,000 nodes with 10,000 entries that storms.sh and many_copies.sh share.

# Prints the first so many of the 999 nodes that join. They're scattered round the circle.
joiners() { seq "$1" | awk '{ printf "%.0f ", $1 * 2654435761 % 4294967296 }'; }

# Prints a script that settles the ring, puts the entries in no simulated time, and then goes back to
# the usual delays.
big_ring() {
  cat <<SCRIPT
bits 32
start 0
join $(joiners 999) via 0
settle
delay 0ms 0ms
$(seq 0 9999 | awk '{ printf "put %.0f w from 0\n", $1 * 429496 }')
delay 10ms 50ms
SCRIPT
}

# Prints how many copies `entries` has listed in this file.
copy_count() { awk '$2 == "=" { copies += NF - 4 } END { print copies }' "$1"; }
