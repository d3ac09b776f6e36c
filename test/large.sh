#!/bin/sh
# Plans a round for 3,000 schools, with 100,000 machines of 100 models from 300 donors.
set -eu
schools=${SCHOOLS:-3000}
batches=${BATCHES:-5000}

awk -v schools="$schools" -v batches="$batches" '
function below(n) { seed = seed * 16807 % 2147483647; return seed % n }
function comma(i) { return i ? "," : "" }
BEGIN {
  seed = 1
  split("laptop desktop monitor", kinds)
  split("vga dvi hdmi", plugs)
  printf "{\"models\":{"
  for (i = 0; i < 100; i++)
    printf "%s\"m%d\":{\"kind\":\"%s\",\"watts\":%d,\"connectors\":[\"%s\"]}",
      comma(i), i, kinds[i % 3 + 1], 10 + below(80), plugs[below(3) + 1]
  printf "},\"donors\":{"
  for (i = 0; i < 300; i++)
    printf "%s\"d%d\":[%s]", comma(i), i, i % 2 ? "{\"regions\":[\"r" below(10) "\"]}" : ""
  printf "},\"inventory\":["
  for (i = 0; i < batches; i++) {
    printf "%s{\"donor\":\"d%d\",\"model\":\"m%d\",\"serials\":[", comma(i), below(300), below(100)
    for (j = 0; j < 20; j++) printf "%s\"SN%d\"", comma(j), i * 20 + j
    printf "]}"
  }
  printf "],\"schools\":["
  for (i = 0; i < schools; i++) {
    solar = below(4) == 0
    printf "%s{\"name\":\"s%d\",\"region\":\"r%d\",\"pupils\":%d,\"class_size\":%d,",
      comma(i), i, below(10), 100 + below(900), 20 + below(50)
    printf "\"working_computers\":%d,\"supply\":\"%s\",\"available_watts\":%d}",
      below(10), solar ? "solar" : "grid", solar ? 200 + below(800) : 500 + below(5000)
  }
  print "]}"
}' > request.json

"$PROGRAM" request.json > plan.txt

# These checks read the printed report, which the audit of the plan never sees.
expect() { [ "$2" = "$3" ] || { echo "$1: expected $3, but got $2"; exit 1; }; }
grep -o 'SN[0-9]*' plan.txt | sort > shipped
left=$(sed -n '/^STILL IN STOCK/,$p' plan.txt | awk '{ sum += $1 } END { print sum }')
expect "serial numbers shipped twice" $(($(uniq -d shipped | wc -l))) 0
expect "machines shipped or left" $(($(wc -l < shipped) + left)) $((batches * 20))
expect "schools listed" "$(grep -c '^#' plan.txt)" "$schools"
expect "most schools are served" $(($(grep -c '^#.* W$' plan.txt) * 2 > schools)) 1

# Two rounds on, each machine is still listed once, in stock or in the record.
"$PROGRAM" --next request.json > second.json
expect "machines in the record" "$(sed -n '/"delivered"/,$p' second.json | grep -c '"SN')" \
  $(($(wc -l < shipped)))
"$PROGRAM" --next second.json | grep -o 'SN[0-9]*' | sort > carried
grep -o 'SN[0-9]*' request.json | sort | cmp - carried

# With every school asking for all the extras that it may, the same schools are served.
sed 's/"available_watts"/"extra_spares":1000000000,&/g' request.json > asking.json
"$PROGRAM" asking.json > extras.txt
served() { sed -n 's/^\(#.* seats*\) and .* W$/\1/p' "$1"; }
expect "schools served with extras" "$(served extras.txt | cksum)" "$(served plan.txt | cksum)"
grep -o 'SN[0-9]*' extras.txt | sort > with_extras
expect "machines gone from a classroom" $(($(comm -23 shipped with_extras | wc -l))) 0
expect "some extras are sent" $(($(wc -l < with_extras) > $(wc -l < shipped))) 1
"$PROGRAM" --next asking.json | grep -o 'SN[0-9]*' | sort | cmp - carried
