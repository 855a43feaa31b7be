# What the scripts share. A search's table is in the file `out`, and its log is in `err`.

# Takes what's being checked, what was found and what was expected.
expect_same() {
  [ "$2" = "$3" ] && return
  echo "$1: expected '$3', but got '$2'"
  tail -5 err
  exit 1
}

# Prints $1, $2 times over, and then $3.
repeat() {
  awk -v part="$1" -v count="$2" -v end="${3:-}" 'BEGIN {
    for (i = 0; i < 1000; i++) block = block part
    for (; count >= 1000; count -= 1000) printf "%s", block
    for (; count > 0; count--) printf "%s", part
    printf "%s", end
  }'
}

# Prints the four examples of exclusive or, once or else $1 times over.
xor_rows() {
  repeat '0,0,0\n0,1,1\n1,0,1\n1,1,0\n' "${1:-1}"
}

# Prints some of the table's columns, without their titles. $1 chooses them, as for `cut -f`.
table_columns() {
  awk 'NF == 0 { exit } NR > 1 { $1 = $1; print }' out | cut -d ' ' -f "$1"
}

# Prints each warmup with its highest stable peak, as in "0:0.5 10:0.6".
answers() {
  table_columns 1,2 | tr ' ' : | paste -s -d ' ' -
}

# Prints every cell's mark, row by row, on one line.
marks() {
  table_columns 3- | paste -s -d ' ' -
}

log_line_count() {
  echo $(($(wc -l < err)))
}

# Runs a command with a memory limit of $1 MB, and prints how it ended. A refusal for lack of memory
# is named for what its message blames.
outcome_within() {
  local megabytes="$1" code=0
  shift
  STET_MEMORY=${megabytes}M "$@" > out 2> err || code=$?

  if [ $code -eq 0 ] && [ -s out ]; then echo table
  elif [ -s out ]; then echo "code $code after some output"
  elif [ $code -eq 2 ]; then echo bad-input
  elif [ $code -ne 102 ]; then echo "code $code"
  elif grep -q -e '--seeds or --jobs' err; then echo seeds-refused
  elif grep -q -e --jobs err; then echo jobs-refused
  elif grep -q dataset err && ! grep -q -e --shape err; then echo dataset-refused
  else echo 'code 102 with nothing to blame'
  fi
}
