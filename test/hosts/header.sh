# Checks what the C header tells a daemon's author.

# Each export that can change a driver has to claim that their limits and warning stay as they were.
awk '
  /^$/ { is_claimed = 0 }
  /^\/\/ - `@limits == old @limits and @warning == old @warning`$/ { is_claimed = 1 }
  /^static inline .*(\(|, )prompter_Driver \*/ && !/prompter_drop_Driver/ {
    edits++
    if (!is_claimed) { print "This may change the limits: " $0; is_bad = 1 }
  }
  END { exit is_bad || edits < 2 }
' dist/c/prompter.h

# An argument that breaks its type or a `require` aborts the daemon, and `must not panic` doesn't
# cover that. So each export has to finish, or else stop only for lack of memory. The header gives
# one reason for each, and a test of an argument comes first.
awk '
  /^static inline / && !/prompter_drop_/ { exports++ }
  /^\/\/ [A-Za-z_.]+ (finishes\.|may stop: uses the heap)/ { safe++; next }
  /^\/\/ [A-Za-z_.]+ may stop/ { print "This may abort the daemon: " $0 }
  END { exit safe != exports }
' dist/c/prompter.h

# Prints each refusal's name and the header's comment on it, a line for each.
refusals_in_header() {
  awk '
    sub(/^  \/\//, "") { comment = comment $0; next }
    sub(/^  prompter_Refusal_/, "") && sub(/,$/, "") { print "`" $1 "`:" comment }
    { comment = "" }
  ' dist/c/prompter.h
}

# Sent as a correction, an old resend would erase driving.
refusals_in_header | grep -q '^`out_of_order`: .*Only log it' \
  || { echo "The header doesn't say to only log a report that's out of order"; exit 1; }

# The header and README.md say the same of every refusal, word for word.
awk '/^  / { printf "%s", substr($0, 2); next } { printf "\n%s", $0 }' README.md > dist/readme.out
refusals_in_header | while read -r refusal; do
  grep -qxF -- "- $refusal" dist/readme.out || { echo "README.md doesn't agree on $refusal"; exit 1; }
done
