#!/bin/sh
# Checks which callers' programs compile. Types are all that keeps these rules, so a test in Stet
# can't try them.

mkdir -p tmp
program=tmp/misuse.stet
trap 'rm -f $program' EXIT
status=0

# Checks a caller's function, given its parameters and its one expression.
check() {
  cat > $program <<END
import spines

pub data Version { number: Int }
Version is Ordered

pub data Reading { value: F64 }
Reading is Ordered

pub type Price = Decimal(2)
pub type Code = distinct Text

pub fn halve<S: spines.Symbol>(keys: [List<S>]) -> spines.Division<S> { spines.divide_keys(keys, 2) }

pub fn call($1) { _ = $2 }
END
  said=$(stet check $program 2>&1)
}

accepted() {
  check "$1" "$2" && return
  echo "should compile, with $1: $2"
  echo "$said"
  status=1
}

# The third argument is what the error has to say.
refused() {
  if ! check "$1" "$2" && echo "$said" | grep -q "$3"; then return; fi
  echo "should be refused, with $1: $2"
  echo "$said" | grep error
  status=1
}

# A lookup needs every symbol to have a place in the order, and a NaN has none.
for call in 'spines.divide_keys(keys, 2)' 'spines.divide(keys, key => key, 2)' \
  'spines.nest_keys(keys, 50, 12)' 'spines.nest(keys, key => key, 50, 12)'; do
  for symbol in F64 F32 '(Int, F64)' 'List<F64>' Reading; do
    refused "keys: List<List<$symbol>>" "$call" 'unmet-trait.*float'
  done

  for symbol in u16 Bool '(Int, Text)' 'List<u8>' Version Price Moment Size Code 'Box<Int>'; do
    accepted "keys: List<List<$symbol>>" "$call"
  done
done

# A caller's own generic code can pass its symbols on.
accepted 'keys: List<List<Version>>' 'halve(keys)'

# Only characters can be written side by side without different labels reading the same.
accepted 'label: spines.Label<Char>' 'label.text()'
for symbol in Int u8 Text '(Int, Int)' Price; do
  refused "label: spines.Label<$symbol>" 'label.text()' 'unmet-trait.*text_with'
  accepted "label: spines.Label<$symbol>" 'label.text_with(" ")'
done

# A caller has to say that its texts are graphemes, and can't say so of numbers.
accepted 'label: spines.Label<Text>' 'label.grapheme_text()'
refused 'label: spines.Label<Int>' 'label.grapheme_text()' 'unmet-trait.*text_with'

exit $status
