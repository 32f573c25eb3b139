#!/bin/sh
# Tries to save over each input, by each kind of name that leads to it. Only flights.csv may change.
set -e

lay_out() {
  rm -rf plan kept alias symbolic twice hard
  cp -R "$(dirname "$0")/../example" plan
  chmod -R u+w plan
  mkdir plan/sub
  mv "plan/$1.csv" plan/sub/real.csv
  if [ "$2" = linked ]; then ln -s sub/real.csv "plan/$1.csv"; else mv plan/sub/real.csv "plan/$1.csv"; fi
  ln -s plan alias
  ln -s "plan/$1.csv" symbolic
  ln -s symbolic twice
  ln "$(realpath "plan/$1.csv")" hard
  cp -RL plan kept
}

for input in aircraft runways terminals demand cities flights; do
  name=$input.csv
  for layout in plain linked; do
    lay_out "$input" "$layout"
    for file in "plan/$name" "./plan//./$name" "plan/sub/../$name" "$PWD/plan/$name" "alias/$name" \
        symbolic twice hard "$(realpath "plan/$name")"; do
      lay_out "$input" "$layout"
      code=0
      "$PROGRAM" plan --hub DEL --max-moved 0 --save "$file" > out 2> err || code=$?
      if [ "$input" = flights ]; then
        [ "$code" = 0 ]
      else
        [ "$code" = 3 ] && grep -qF -- "$file" err
      fi && grep -q 'Flights moved' out && diff -r -x flights.csv plan kept > /dev/null || {
        echo "--save $file, with a $layout $name: exit code $code: $(cat err)"
        exit 1
      }
    done
  done
done
