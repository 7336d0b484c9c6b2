# What the long_*.sh scripts share. Each of them sources this file.

# Prints 400 quiet stretches, 600 m apart. Its arguments are where the first begins and how long
# each is, in metres. With a third, each stretch is moved on by 0 to 10 times that many metres.
quiet_stretches() {
  awk -v first="$1" -v size="$2" -v scatter="${3:-0}" 'BEGIN {
    for (i = 1; i <= 400; i++) {
      near = first + (i - 1) * 600 + i * i % 11 * scatter
      print "quiet \"q\" from " near "m to " near + size "m"
    }
  }'
}

# Runs an awk program, which may call the two functions below, on the cue script in a file.
check_script() {
  awk '
    function tenths(clock,   parts, count, i, total) {
      count = split(clock, parts, ":")
      for (i = 1; i <= count; i++) total = total * 60 + parts[i]
      return int(total * 10 + 0.5)
    }
    function refuse(why) { print why; failed = 1; exit 1 }
  '"$1" "$2"
}
