#!/bin/sh
# Tries what a save by the built program, $PROGRAM, does to real files. It runs in an empty folder.
set -eu
. "$(dirname "$0")/helpers.sh"

fit_forty='--trips 40 --test-trips 10'
save() { "$PROGRAM" $fit_forty --save "$@"; }

printf 'district,hour,weather,road,claim\n7,12,clear,street,0\n7,8,fog,dirt,1\n' > trips.csv

# A model of 80 MB opens, and a file gets the same bytes as a pipe.
save large --slots 20000000 > /dev/null
"$PROGRAM" --predict trips.csv --model large > /dev/null
save /dev/stderr --slots 20000000 2>&1 > /dev/null | cmp - large
rm large

# No path or link lets a save replace the trips.
cp trips.csv original.csv
ln -s trips.csv soft
ln trips.csv hard
ln -s . here
for name in trips.csv "$PWD/trips.csv" soft hard here/soft /dev/stdin; do
  expect_refusal "$name: saving there would replace" --from trips.csv --save "$name" < trips.csv
  expect_refusal "would replace the trips in $name" --from "$name" --save trips.csv < trips.csv
done
cat trips.csv | expect_refusal trips.csv --from /dev/stdin --save trips.csv
expect_refusal soft $fit_forty --save soft
cmp trips.csv original.csv

# Trips are safe under the name of a save's hidden file. The second is used if the first is taken.
mkdir folder
ln -s folder/m link
for hidden in folder/.m.af63e04c8601f358.saving~ folder/.m.af63e04c8601f358-2.saving~; do
  cp trips.csv "$hidden"
  for model in folder/m "$PWD/folder/m" link; do
    save "$model" > /dev/null
    expect_refusal "$hidden" --from "$hidden" --save "$model"
    cat "$hidden" | "$PROGRAM" --from /dev/stdin --save "$model" > /dev/null
  done
  "$PROGRAM" --from "$hidden" --save folder/other > /dev/null
  cmp trips.csv "$hidden"

  # What a killed save leaves there is still removed.
  head -c 100 folder/other > "$hidden"
  save link > /dev/null
  [ ! -e "$hidden" ]
  cp trips.csv "$hidden"
done
cmp trips.csv folder/.m.af63e04c8601f358.saving~

# A save that fails partway leaves the earlier model, whatever it's called.
with_small_files() (ulimit -f 4; "$@")
save m --seed 2 > /dev/null
cp m earlier
for name in m /dev/fd/3/m //dev/./fd/3/m /dev/fd/4 /dev/stdin; do
  with_small_files expect_refusal "${name#*/./}" $fit_forty --save "$name" 3< . 4>> m < m
  cmp m earlier
done

# Devices, pipes and /dev/shm can be saved to.
save /dev/null > /dev/null
save /dev/stderr --seed 2 2>&1 > /dev/null | cmp - earlier
if [ -w /dev/shm ]; then
  shared=$(mktemp /dev/shm/risktable.XXXXXX)
  trap 'rm -f "$shared"' EXIT
  save "$shared" --seed 2 > /dev/null
  with_small_files expect_refusal "$shared" $fit_forty --save "$shared"
  cmp "$shared" earlier
fi
