# For scripts to source, from the project's top. It copies this folder's program to a temporary
# one, adds the package as README.md says, builds the program, and stays there.

set -eu
folder=$(mktemp -d)
trap 'wait; rm -rf "$folder"' EXIT

# The package is copied first, since other scripts are writing to the project's tmp/.
mkdir "$folder/verifiers"
cp ./*.stet "$folder/verifiers"
cp -R test/added "$folder/user"
cd "$folder/user"

# This exits with 3 to ask for the grant. The build fails if the package needs any more.
stet add ../verifiers ops/verifiers >log 2>&1 || [ $? = 3 ] || { cat log; exit 1; }
echo '  may use Clock, tasks' >>package.stet
stet build -o program >log 2>&1 || { cat log; exit 1; }

names=

# Starts the command $3… with a memory limit of $2, as the case named $1.
start() {
  name=$1
  memory=$2
  shift 2
  names="$names $name"
  STET_MEMORY=$memory "$@" >"$name.out" 2>"$name.err" || echo "It exited with $?." >"$name.bad" &
}

# Waits for the cases that were started, and fails unless each exited with 0.
finish() {
  wait
  for name in $names; do
    [ ! -e "$name.bad" ] || give_up "$name" "$(cat "$name.bad")"
  done
}

give_up() {
  echo "$1 failed. $2"
  head -n 20 "$1.out" "$1.err" | cut -c 1-200
  exit 1
}
