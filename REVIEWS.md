# Reviews

The bugs below have since been fixed, and so have points 5 and 9. The owner has settled the other
points as built.

## 2027-01-09, after extra spares

**Tried,** through the built program:
- 10,000 random requests, for two rounds each, against a separate model in Python. It checked each
  school's extras, the same round without extras, what waiting schools lack, shuffled and split lists,
  the packing lists and `--next`. Some had figures of a billion. Nothing differed, and nothing panicked.
- Repeated keys, nulls, numbers out of range, files cut short or doubled, other encodings, control
  characters and quotes in names, and piping the program into itself. Each was handled or refused.
- About 80 rounds of the README's size, with the stock, the models and the share of solar sites varied.

### Bug: a round with solar sites can take over a minute, where a second would do
README.md says that 3,000 schools and 100,000 machines take about half a second, or up to two if every
school is solar, and that the time grows with the schools times the pairs of model and donor. So each
request below should take a few seconds at most. No wrong plan was seen.

**The stock is one laptop short.** `python3 short.py > full.json` is planned in 0.3 s. With one serial
number fewer, `python3 short.py short > short.json`, `tmp/main short.json` took **70 s**, and 2,999
schools were served. With just two models and one donor, such a round took 0.4 s for 750 schools,
1.8 s for 1,500 and 6.4 s for 3,000.

```python
# short.py
import json, sys
batches = [{"donor": f"d{b // 100}", "model": f"m{b % 100}",
            "serials": [f"SN{b}-{j}" for j in range(11)]} for b in range(9000)]
if sys.argv[1:] == ["short"]: batches[0]["serials"].pop()
print(json.dumps({
  "models": {f"m{m}": {"kind": "laptop", "watts": 15 if m < 75 else 45} for m in range(100)},
  "donors": {f"d{d}": [] for d in range(90)},
  "inventory": batches,
  "schools": [{"name": f"s{i}", "region": "r", "pupils": 100 + i, "class_size": 60,
               "working_computers": 1, "supply": "solar", "available_watts": 2000}
              for i in range(3000)]}))
```

**An ordinary mixed round,** drawn at random, with a quarter of its schools solar and nearly 400 left
waiting. The request from `python3 mixed.py 300 1` took **67 s**, and 1 s with every `"solar"` changed
to `"grid"`. Seeds 2, 3 and 4 took 25, 3 and 2 s. With 100 models, as in test/large.sh, seed 8 took
20 s and seed 3 took 1 s. Try a cure on both scripts, since they may not be slow for the same reason.

```python
# mixed.py MODELS SEED
import json, random, sys
count, R = int(sys.argv[1]), random.Random(int(sys.argv[2]))
def model(kind):
  is_light = R.random() < .25 or kind == "monitor"
  return {"kind": kind, "watts": R.randint(10, 30) if is_light else R.randint(35, 90),
          "connectors": R.sample(["vga", "dvi", "hdmi"], R.randint(1, 2))}
print(json.dumps({
  "models": {f"m{m}": model(["laptop", "desktop", "monitor"][m % 3]) for m in range(count)},
  "donors": {f"d{d}": [{"regions": [f"r{R.randrange(10)}"]}] if d % 2 else [] for d in range(300)},
  "inventory": [{"donor": f"d{R.randrange(300)}", "model": f"m{R.randrange(count)}",
                 "serials": [f"SN{b * 20 + j}" for j in range(20)]} for b in range(5000)],
  "schools": [{"name": f"s{i}", "region": f"r{R.randrange(10)}", "pupils": R.randint(100, 999),
               "class_size": R.randint(20, 70), "working_computers": R.randrange(10),
               "supply": "solar" if R.random() < .25 else "grid",
               "available_watts": R.randint(300, 5000)} for i in range(3000)]}))
```

### For the owner to decide
README.md or NOTES.md allows each of these, so they aren't counted as bugs. Each was seen, and could
hurt a school.

1. **Extras can keep an overdue school waiting, round after round.** Four laptops arrive each round,
   and `overdue_at` is 1. Big has no computers and needs 5, and Remote has 5 and needs 2. Without
   extras, Big is served in round 2. If Remote has `"extra_spares": 2`, it takes all four every time,
   since `--next` keeps the field. After eight rounds, Big still ranks first and has nothing. Should
   extras leave what a waiting school is counting on, or be asked for afresh each round?
2. **A remote solar site may get no extras, for want of power.** One with 60 W gets its four 15 W
   laptops and none of the 3 extras that it asked for, while five stay in stock. The plan doesn't say
   why. Should spares in a cupboard count against the power? NOTES.md asks this too.
3. **A classroom's monitors can use up the power for its extras.** A school has 280 W, needs 2 desktops
   and asks for 2 extras. The stock is four 50 W desktops, four 20 W monitors and two 60 W monitors.
   It gets the 60 W ones and no extras, though four desktops with the 20 W ones would fit.
4. **A grid school can take every low-power computer as extras,** if no solar site on the list may
   have them. One that needed 4 and asked for 5 took all nine, which leaves none for a site that joins
   next round. NOTES.md asks this too.
5. **A machine that has gone ships again if its serial number is retyped with a look-alike.** With
   `AB-1` in `delivered`, `ab-1` is refused. But `AB- 1` ships, and so does `AB-1` with a non-breaking
   hyphen (U+2011) or a full-width A (U+FF21). Should those count as repeats?
6. **Correcting a model's watts doesn't correct the schools that have it.** A school with 130 W gets
   two laptops listed at 20 W. Next round the model is corrected to 45 W, and the school gets two more,
   for 180 W in all. Should the record keep the watts, so that the program can warn?

Two more were seen, which the owner has already settled as built: serving one school at a time can
leave one waiting when all could be served, and a solar site never yields for a grid school.

## 2027-01-09, second review

The first review tried extras, shortfalls, `--next` and the JSON. This one looked at the choice of
classrooms, and at solar sites' yielding. The slow rounds above are still open.

**Tried,** through the built program:
- 100,000 random rounds of up to eight schools, mostly solar, against a model in Python. Where sites
  yielded, as they did in 15,020, the model tried every set of sites that could have. Nothing panicked,
  and every classroom was one that the model could explain, but 30 rounds showed bug 1.
- The README's two rounds and its two corrections by hand, and its library example in a new project.
  All were right, and a plan read back from its JSON.
- Malformed conditions, names in other alphabets, options, links, pipes, closed streams and a full disk.
- Large rounds with no solar site. 10,000 models took 7 s, conditions that name 2,000 schools each
  took 4 s, 30,000 schools with a million machines took 16 s, and 100,000 donors took 26 s.

### Bug 1: a school waits because a solar site left its low-power classroom in stock

```json
{"models": {"Netbook": {"kind": "laptop", "watts": 15}, "T440": {"kind": "laptop", "watts": 45},
            "X230": {"kind": "laptop", "watts": 35}},
 "donors": {"Bank": []},
 "inventory": [
  {"donor": "Bank", "model": "Netbook", "serials": ["N1", "N2", "N3", "N4", "N5", "N6", "N7"]},
  {"donor": "Bank", "model": "T440", "serials": ["T1", "T2", "T3"]},
  {"donor": "Bank", "model": "X230", "serials": ["X1", "X2", "X3", "X4"]}],
 "schools": [
  {"name": "Ash", "region": "r", "pupils": 400, "class_size": 2, "working_computers": 1,
   "supply": "solar", "available_watts": 500},
  {"name": "Birch", "region": "r", "pupils": 300, "class_size": 4, "working_computers": 1,
   "supply": "solar", "available_watts": 500},
  {"name": "Cedar", "region": "r", "pupils": 200, "class_size": 8, "working_computers": 1,
   "supply": "solar", "available_watts": 500},
  {"name": "Dale", "region": "r", "pupils": 100, "class_size": 6, "working_computers": 1,
   "supply": "grid", "available_watts": 500}]}
```

| School | What `tmp/main` gave it | The right answer |
|-|-|-|
| Ash | 2 T440 | 2 Netbook |
| Birch | 3 X230 | 3 T440 |
| Cedar | 5 Netbook | 5 Netbook |
| Dale | **nothing** | 4 X230 |
| Still in stock | **2 Netbook**, 1 T440, 1 X230 | nothing |

Ash gives up its first call, and its two Netbooks stay in stock. README.md says that no site "leaves
its low-power classroom in stock if taking it would free one for a waiting school, at no other
school's cost", and NOTES.md says so under "Solar sites". Here taking it would serve all four. That
needs no search for the best split: lower Ash's power to 60 W, so that it can't yield, and the program
itself prints the right answer.

It's the same at real sizes. With classes of 20, 30, 50 and 40, 2,000 W each, and 39 Netbooks, 17 T440
and 22 X230, Dale waits while 22 laptops stay in stock. With Ash at 200 W, all four are served.

### Bug 2 (small): a school listed twice, once in Turkish capitals, gets two classrooms
List `Işık` and `IŞIK`, each on the grid with a class of 2 and 500 W, and stock four 45 W laptops. The
request should be refused with exit 1, since NOTES.md refuses names that differ only in case, and
README.md says that case doesn't matter. The program exits with 0, and ships two laptops to each.
`İzmir` and `izmir` are accepted together too.

### For the owner to decide
These were seen too, and aren't counted as bugs. They go on from the list above.

7. **A school never has enough.** A solar site has 20 pupils, 40 computers and 1,000 W. A grid school
   has 500 pupils, no computers and 100 W. Each needs three low-power laptops, three arrive each
   round, and `overdue_at` is 1. After eight rounds the site has 56 computers, and the overdue school
   has none. Should a school leave the list, or lose its first call, once it has enough?
8. **A yield in one region can use up a site's power in another.** A site with 350 W is the only school
   that may have its donor's 15 W laptops and 90 W desktops. It gets three laptops, for 45 W. Add a
   weak site elsewhere, for which a third site yields, and the first gets the desktops and their
   monitors, for 345 W. Its laptops stay in stock, nobody gains, and it has 5 W left for later rounds.
   Yielding together is settled as built, but is this cost wanted?
9. **A pasted list of serial numbers counts as one machine.** With `"A1"`, `"A2"`, `"A3"` and
   `"A1, A2, A3"` in stock, one school's packing list reads `A1, A1, A2, A3` and another's `A2, A3`.
   Should a comma in a serial number be refused?
10. **A mistake in a model or a donor doesn't say which one.** A model of 90.5 W gets
    `"models.*.watts": must be a whole number`, and a donor listed twice gets `"donors.*": appears
    twice`. Among hundreds, that's hard to find.
11. **The plan doesn't say when donors' conditions rule out monitors,** as it does for computers. It
    says `lacks 2 monitors`, with two that fit under STILL IN STOCK. So a misspelled region on a gift
    of monitors can keep a school waiting with no hint of why.
