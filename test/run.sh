#!/bin/sh
# Tests the output and exit codes of the built program, $PROGRAM. It runs in an empty folder.
set -eu

# Runs a command, saves what it prints in the files out and err, and checks its exit code.
expect_exit() {
  expected_code=$1
  shift
  code=0
  "$@" > out 2> err || code=$?
  if [ "$code" != "$expected_code" ]; then
    echo "$*: expected exit code $expected_code, but got $code: $(cat err)"
    exit 1
  fi
}

expect_text() {
  grep -qF -- "$2" "$1" || { echo "expected '$2' in $1, but got: $(cat "$1")"; exit 1; }
}

cat > site.json <<'END'
{"name": "Fish & <Chips> \u0007", "start": "2027-03-01", "poles": 40, "bays_per_day": 4,
 "front": ["^^^", "W#W", "SSD"],
 "jobs": [{"name": "Paint", "days": 3, "floors": [1, 2], "paint": "wheat"}]}
END
expect_exit 0 "$PROGRAM" site.json
expect_text out 'Scaffolding stands for 9 days: Mon 1 Mar 2027 to Tue 9 Mar 2027.'

expect_exit 0 "$PROGRAM" -o film.svg --stills pictures/days site.json
cmp film.svg time-lapse.svg

# A film that's printed has standard output to itself, under any name, and the words aren't lost.
"$PROGRAM" site.json --diary > words
ln -s /dev/stdout link
for name in /dev/stdout /dev/fd/1 link; do
  expect_exit 0 "$PROGRAM" site.json --diary -o "$name"
  cmp out film.svg
  cmp err words
  "$PROGRAM" site.json --diary -o "$name" 2> err | cmp - film.svg
  cmp err words
done

# That includes the name of the file that standard output is redirected to.
expect_exit 0 "$PROGRAM" site.json --diary -o out
cmp out film.svg
cmp err words

# A film that goes anywhere else, or is thrown away, leaves the words on standard output.
"$PROGRAM" site.json --diary -o /dev/stderr 2> err | cmp - words
cmp err film.svg
"$PROGRAM" site.json -o /dev/null > /dev/null 2> err
cmp err /dev/null

# Every file is valid XML, and playing the film gives each day's still in turn.
python3 - <<'END'
import glob
import xml.etree.ElementTree as xml

SVG = "{http://www.w3.org/2000/svg}"

def on_view(element, ms):
    timer = element.find(SVG + "animate")
    if timer is None:
        yield element.tag, element.attrib, (element.text or "").strip()
    else:
        _, start, end = map(float, timer.get("keyTimes").split(";"))
        if not start <= ms / int(timer.get("dur")[:-2]) < end:
            return
    for child in element:
        if child is not timer:
            yield from on_view(child, ms)

film = xml.parse("film.svg").getroot()
ids = {element.get("id") for element in film.iter()}
assert all(use.get("href")[1:] in ids for use in film.iter(SVG + "use"))

stills = sorted(glob.glob("pictures/days/*.svg"))
assert len(stills) == 9
for day, name in enumerate(stills):
    assert list(on_view(film, day * 450 + 225)) == list(on_view(xml.parse(name).getroot(), 0)), name
END

# A doorway is hatched in valid XML, and a site that can't keep it clear is refused.
sed 's/"jobs"/"keep_clear": [3], &/' site.json > short.json
expect_exit 1 "$PROGRAM" short.json
expect_text err "'Paint' can't reach column 3"
sed 's/"days"/"reach": 1, &/' short.json > door.json
expect_exit 0 "$PROGRAM" door.json -o door.svg
expect_text out 'Kept clear at street level: column 3.'
python3 - <<'END'
import xml.etree.ElementTree as xml

film = xml.parse("door.svg").getroot()
assert film.find("*[@id='hatching']") is not None
assert len(film.find("*[@fill='url(#hatching)']")) == 1
END

expect_exit 2 "$PROGRAM" missing
expect_text err 'no such file or folder'

expect_exit 0 "$PROGRAM" --help
expect_text out usage
