#!/bin/sh
# A rule that panics in a shared store's commit ends the program, as README.md says. A test in Stet
# can't check that, since it would end too.

set -eu

if said=$(stet run tests/programs/rule_panics.stet 2>&1); then
  echo "$said"
  echo "The program should have ended with the panic."
  exit 1
fi

case $said in
  *"carried on"*) ;;
  *"about to commit"*"the rule has a bug"*) exit 0 ;;
esac

echo "$said"
echo "The rule should have panicked at commit, and nothing should have run after that."
exit 1
