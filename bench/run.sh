#!/bin/sh
# Times packing and then restoring three survey plates: bench/run.sh PROGRAM FOLDER
# The first run makes the plates in FOLDER, which needs 5 GB. It needs GNU time.
set -eu

program=$(realpath "$1")
mkdir -p "$2"
if [ ! -e "$2/3.pgm" ]; then
  stet build "$(dirname "$0")/survey_plate.stet" -o "$2/survey_plate"
  "$2/survey_plate" 1 200 > "$2/1.pgm"
  "$2/survey_plate" 2 600 > "$2/2.pgm"
  "$2/survey_plate" 3 90 > "$2/3.pgm"
fi

cd "$2"
for plate in 1 2 3; do
  rm -f $plate.plate restored.pgm
  sync
  env time -f "pack    %e s, %U user, %S system, %M KB" "$program" pack $plate.pgm $plate.plate
  env time -f "restore %e s, %U user, %S system, %M KB" "$program" restore $plate.plate restored.pgm
done
