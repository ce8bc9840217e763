# What the scripts share. They run in an empty folder, with the built program in $PROGRAM.

tests=$(dirname "$0")

fail() { echo "$1"; exit 1; }

# draw SEED AWK_PROGRAM [-v NAME=VALUE]...
# Runs an awk program that may call `below` and `any_drink`, whose choices follow the seed.
draw() (
  seed=$1 program=$2
  shift 2
  awk -v state="$seed" "$@" '
    BEGIN { split("espresso tea milk water", drinks) }
    function below(limit) { state = state * 16807 % 2147483647; return state % limit }
    function any_drink() { return drinks[1 + below(4)] }
  '"$program"
)

# run_against_model SLOTS OPTION...
# Runs the program, and expects every line to be the model's. It leaves them in the file `table`.
run_against_model() {
  printf '%s\n' --slots "$@" > options
  "$PROGRAM" --slots "$@" > table
  awk -v options_file=options -f "$tests/model.awk" table
  [ "$(grep -c '^ *[0-9]' table)" -eq "$1" ] || fail "the table doesn't have $1 slots"
}

# expect_notes PATTERN...
# Expects a note in `table` for each pattern, to show that the run reached those cases.
expect_notes() {
  for note in "$@"; do
    grep -q "\* .*$note" table || fail "no note says '$note'"
  done
}

# check_table RULES_FILE
# Checks rules against nothing but `table`.
check_table() { awk -f "$tests/read_table.awk" -f "$tests/$1" table; }
