#!/bin/sh
# Tests the output and exit codes of the built program, $PROGRAM. It runs in an empty folder.
set -eu

# Runs a command, saves what it prints in the files out and err, and checks its exit code.
expect_exit() {
  expected_code=$1
  shift
  code=0
  "$@" > out 2> err || code=$?
  if [ "$code" != "$expected_code" ]; then
    echo "$*: expected exit code $expected_code, but got $code: $(cat err)"
    exit 1
  fi
}

expect_text() {
  grep -qF -- "$2" "$1" || { echo "expected '$2' in $1, but got: $(cat "$1")"; exit 1; }
}

example=$(dirname "$0")/../example

# The first examples that README.md shows.
expect_exit 0 "$PROGRAM" check "$example/catalog"
echo 'The catalog has 10 procedures, 16 papers, 9 offices.' | diff - out

expect_exit 0 "$PROGRAM" write "$example/catalog" "$example/haddad.txt" --out haddad.html
diff - out <<END
Familie Haddad: 5 of 5 goals in 9 visits
  1. Bürgerbüro: Wohnsitz anmelden
  2. Bank: Konto eröffnen
  3. Fotostudio: Passfotos machen lassen
  4. Übersetzungsbüro: Geburtsurkunde übersetzen lassen
  5. Krankenkasse: Krankenversicherung beantragen
  6. Ausländerbehörde: Aufenthaltstitel beantragen
  7. Jobcenter: Grundsicherung beantragen
  8. Ausländerbehörde: Aufenthaltstitel abholen
  9. Familienkasse: Kindergeld beantragen
END
diff /dev/null err
expect_text haddad.html "<span>Besuch 9</span><span lang='ar' dir='rtl'>الزيارة 9</span>"

# The return visit that README.md shows.
expect_exit 0 "$PROGRAM" after "$example/catalog" "$example/haddad.txt" 1
diff - out <<END
household Familie Haddad
  holds: registration
  done: register
  language: ar
  wants: permit, benefit-notice, child-benefit

adult Amal Haddad
  holds: passport, 2 photo
  awaits: tax-id

adult Karim Haddad
  holds: arrival-certificate
  awaits: tax-id

child Omar Haddad
  holds: passport, birth-certificate
  awaits: tax-id
END
awk '!seen && /awaits: tax-id/ { sub(/awaits/, "holds"); seen = 1 } 1' out > later.txt
expect_exit 0 "$PROGRAM" write "$example/catalog" later.txt --out later.html
diff - out <<END
Familie Haddad: 5 of 5 goals in 8 visits
  1. Bank: Konto eröffnen
  2. Fotostudio: Passfotos machen lassen
  3. Übersetzungsbüro: Geburtsurkunde übersetzen lassen
  4. Krankenkasse: Krankenversicherung beantragen
  5. Ausländerbehörde: Aufenthaltstitel beantragen
  6. Jobcenter: Grundsicherung beantragen
  7. Ausländerbehörde: Aufenthaltstitel abholen
  8. Familienkasse: Kindergeld beantragen
END
diff /dev/null err
expect_text later.html "<span>Darauf warten Sie noch</span><span lang='ar'"
expect_text later.html "<span>Schon früher beantragt</span><span lang='ar'"

# The appointments that README.md shows.
with_appointment() {
  awk -v office="$1" '1; /^household/ { print "  appointment: " office }' "$example/haddad.txt"
}

with_appointment uebersetzung > booked.txt
expect_exit 0 "$PROGRAM" write "$example/catalog" booked.txt --out booked.html
diff - out <<END
Familie Haddad: 5 of 5 goals in 9 visits
  1. Übersetzungsbüro: Geburtsurkunde übersetzen lassen
  2. Bürgerbüro: Wohnsitz anmelden
  3. Bank: Konto eröffnen
  4. Fotostudio: Passfotos machen lassen
  5. Krankenkasse: Krankenversicherung beantragen
  6. Ausländerbehörde: Aufenthaltstitel beantragen
  7. Jobcenter: Grundsicherung beantragen
  8. Ausländerbehörde: Aufenthaltstitel abholen
  9. Familienkasse: Kindergeld beantragen
END
diff /dev/null err

with_appointment bank > booked.txt
expect_exit 0 "$PROGRAM" write "$example/catalog" booked.txt --out booked.html
echo "roadmaps: 'bank' stays visit 2, since a paper would be missing if it came first" | diff - err
cmp haddad.html booked.html

expect_exit 1 "$PROGRAM" write "$example/catalog" "$example/okafor.txt" --out okafor.html
diff - out <<END
Ngozi Okafor: 1 of 2 goals in 1 visit
  1. Übersetzungsbüro: Geburtsurkunde übersetzen lassen

Circular requirements
  "Meldebestätigung" comes from "Wohnsitz anmelden" (Bürgerbüro), which needs "Wohnungsgeberbestätigung" or "Bescheinigung der Unterkunft". None of these can be had.
  "Wohnungsgeberbestätigung" comes from "Wohnung mieten" (Wohnungsgesellschaft), which needs "Kontobestätigung". No substitute is recorded.
  "Kontobestätigung" comes from "Konto eröffnen" (Bank), which needs "Meldebestätigung". No substitute is recorded.
  Please ask these offices whether one of them will accept a substitute.
  Holds up: "Mitgliedsbescheinigung der Krankenkasse" (Ngozi Okafor)

"Bescheinigung der Unterkunft" is missing
  No recorded procedure issues it in this case.
  Holds up: "Mitgliedsbescheinigung der Krankenkasse" (Ngozi Okafor)
END
expect_text okafor.html '„Kontobestätigung“ gibt es über „Konto eröffnen“ (Bank)'

# If the search gives up, the goal is still named as open.
{
  printf 'office hall\n name: hall\n address: Markt 1\npaper card\n name: card\n for: each person\n'
  for form in A B; do
    printf 'paper %s\n name: %s\n for: household\n' $form $form
    printf 'procedure use-%s\n name: use-%s\n office: hall\n for: each person\n' $form $form
    printf ' needs: surrender %s\n gives: card\n' $form
  done
} > forms.txt
{
  printf 'household H\n language: de\n holds: 10 A, 10 B\n wants: card\n'
  printf 'adult P%s\n' $(seq 21)
} > crowd.txt
expect_exit 1 timeout 60 "$PROGRAM" write forms.txt crowd.txt --out crowd.html
diff - out <<END
H: 20 of 21 goals in 1 visit
  1. hall: use-A, use-B

The search was given up
  There are too many ways to share out scarce papers. There may be a route, so please try with fewer goals.
  Holds up: "card" (P21)
END
expect_text crowd.html 'Noch offen'
expect_text crowd.html 'Die Suche wurde abgebrochen'

expect_exit 2 "$PROGRAM" check missing
expect_text err 'no such file or folder'

expect_exit 0 "$PROGRAM" --help
expect_text out usage
