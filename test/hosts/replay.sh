# Helpers that replay events through the sample daemon, and check what it printed.

log=dist/replay.log

# Gives the daemon just these events, which are separated by `;`. Any more arguments are the daemon's.
feed() {
  events=$1
  shift
  echo "$events" | tr ';' '\n' | dist/dispatch "$@" > $log
}

# Does the same after a week's rest.
replay() {
  events="0 correct resting -10080 0; $1"
  shift
  feed "$events" "$@"
}

wrong() {
  echo "$1: $events"
  cat $log
  exit 1
}

# The daemon logged just these refusals.
refuses() {
  [ "$(grep ' refused ' $log)" = "$(printf '%s\n' "$@")" ] || wrong 'The refusals are wrong'
}

refuses_nothing() { refuses; }

ends_with() {
  [ "$(tail -n $# $log)" = "$(printf '%s\n' "$@")" ] || wrong 'The end is wrong'
}

# Given these events and arguments, the daemon says why it can't go on, and ends with no prompt.
quits_at() {
  status=0
  feed "$@" 2> $log.err || status=$?
  [ $status = 1 ] && [ ! -s $log ] && grep -q '^dispatch: ' $log.err || wrong "The daemon didn't quit"
}
