# What the scripts share. They run in an empty folder, with the built program in $PROGRAM.

tests=$(dirname "$0")

fail() { echo "$1"; exit 1; }

# draw SEED AWK_PROGRAM [-v NAME=VALUE]...
# Runs an awk program that may call `below` and `any_drink`, whose choices follow the seed.
draw() (
  seed=$1 program=$2
  shift 2
  awk -v state="$seed" "$@" '
    BEGIN { split("espresso tea milk water", drinks) }
    function below(limit) { state = state * 16807 % 2147483647; return state % limit }
    function any_drink() { return drinks[1 + below(4)] }
  '"$program"
)
