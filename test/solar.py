#!/usr/bin/env python3
# Times rounds with solar sites, each of 3,000 schools and about 100,000 machines.
import json, math, os, random, resource, subprocess, sys

# A round may take this many times as long as with every school on the grid, on any machine.
MOST_TIMES = 20


# Every school is solar, and there are just enough laptops, less those that are missing.
def all_solar(missing):
  batches = [{"donor": f"d{b // 100}", "model": f"m{b % 100}",
              "serials": [f"SN{b}-{j}" for j in range(11)]} for b in range(9000)]
  for batch in batches[:missing]: batch["serials"].pop()
  return {
    "models": {f"m{m}": {"kind": "laptop", "watts": 15 if m < 75 else 45} for m in range(100)},
    "donors": {f"d{d}": [] for d in range(90)},
    "inventory": batches,
    "schools": [{"name": f"s{i}", "region": "r", "pupils": 100 + i, "class_size": 60,
                 "working_computers": 1, "supply": "solar", "available_watts": 2000}
                for i in range(3000)]}


def mixed(models, seed):
  rng = random.Random(seed)

  def model(kind):
    is_light = rng.random() < .25 or kind == "monitor"
    return {"kind": kind, "watts": rng.randint(10, 30) if is_light else rng.randint(35, 90),
            "connectors": rng.sample(["vga", "dvi", "hdmi"], rng.randint(1, 2))}

  return {
    "models": {f"m{m}": model(["laptop", "desktop", "monitor"][m % 3]) for m in range(models)},
    "donors": {f"d{d}": [{"regions": [f"r{rng.randrange(10)}"]}] if d % 2 else []
               for d in range(300)},
    "inventory": [{"donor": f"d{rng.randrange(300)}", "model": f"m{rng.randrange(models)}",
                   "serials": [f"SN{b * 20 + j}" for j in range(20)]} for b in range(5000)],
    "schools": [{"name": f"s{i}", "region": f"r{rng.randrange(10)}",
                 "pupils": rng.randint(100, 999), "class_size": rng.randint(20, 70),
                 "working_computers": rng.randrange(10),
                 "supply": "solar" if rng.random() < .25 else "grid",
                 "available_watts": rng.randint(300, 5000)} for i in range(3000)]}


# One low-power classroom is left over. Each site that takes it frees laptops for a grid school, which
# then leaves its own low-power classroom in stock.
def one_left_over():
  def school(i, class_size, supply, watts):
    return {"name": f"s{i}", "region": "r", "pupils": 9000 - i, "class_size": class_size,
            "working_computers": 1, "supply": supply, "available_watts": watts}

  return {
    "models": {f"m{m}": {"kind": "laptop", "watts": 15 if m < 50 else 45} for m in range(100)},
    "donors": {"d": []},
    "inventory": [{"donor": "d", "model": f"m{b % 100}", "serials": [f"SN{b}-{j}" for j in range(33)]}
                  for b in range(3000)],
    "schools": [school(i, 60, "solar" if i < 1510 else "grid", 9000) for i in range(2998)]
               + [school(2998, 60, "solar", 600), school(2999, 300, "grid", 9000)]}


# Varies what decides how many sites yield, are stranded, or leave a classroom in stock. The stock is
# a classroom for each school, give or take some. A few schools can only run low-power computers, and
# a few have classes so large that they may wait beside a surplus.
def drawn(seed):
  rng = random.Random(seed)
  models, donors = rng.choice([4, 20, 100]), rng.choice([1, 30])
  solar, low_power = rng.choice([.3, .9, 1]), rng.choice([.25, .5, .75])
  class_sizes, surplus = rng.choice([[60], [60], [40, 60, 80]]), rng.choice([-2, -1, 1, 300])
  schools = [{"name": f"s{i}", "region": f"r{rng.randrange(3)}", "pupils": 9000 - i,
              "class_size": rng.choice(class_sizes), "working_computers": 1,
              "supply": "solar" if rng.random() < solar else "grid", "available_watts": 9000}
             for i in range(3000)]
  counts = [school["class_size"] // 20 * 11 for school in (schools * 2)[:3000 + surplus]]
  for school in rng.sample(schools, 3): school.update(supply="solar", available_watts=700)
  for school in rng.sample(schools[-30:], rng.choice([0, 1])): school["class_size"] = 300
  return {
    "models": {f"m{m}": {"kind": "laptop", "watts": 15 if m < models * low_power else 45}
               for m in range(models)},
    "donors": {f"d{d}": [{"regions": [f"r{d % 3}"]}] if d % 4 == 3 else [] for d in range(donors)},
    "inventory": [{"donor": f"d{rng.randrange(donors)}", "model": f"m{b % models}",
                   "serials": [f"SN{b}-{j}" for j in range(count)]}
                  for b, count in enumerate(counts)],
    "schools": schools}


# It counts processor time, which the scripts that run beside this one don't use up.
def plan_for(name, text, most_seconds):
  def limit(): resource.setrlimit(resource.RLIMIT_CPU, (most_seconds, most_seconds))
  def used(): return sum(resource.getrusage(resource.RUSAGE_CHILDREN)[:2])

  before = used()
  run = subprocess.run([os.environ["PROGRAM"], "--json"], input=text, text=True,
                       stdout=subprocess.PIPE, preexec_fn=limit)
  if run.returncode < 0: sys.exit(f"{name}: no plan within {most_seconds} s")
  if run.returncode > 0: sys.exit(f"{name}: exit code {run.returncode}")
  return run.stdout, used() - before


def waiting_in(name, request):
  text = json.dumps(request)
  _, seconds = plan_for(f"{name}, on the grid", text.replace('"solar"', '"grid"'), 60)
  plan, _ = plan_for(name, text, math.ceil(MOST_TIMES * seconds))
  return [entry["rank"] for entry in json.loads(plan)["waiting"]]


assert waiting_in("all solar", all_solar(0)) == []
assert waiting_in("all solar, one laptop short", all_solar(1)) == [3000]
assert waiting_in("one classroom left over", one_left_over()) == [3000]
for models, seed in [(300, 1), (300, 2), (300, 3), (300, 4), (100, 3), (100, 8)]:
  assert len(waiting_in(f"mixed, {models} models, seed {seed}", mixed(models, seed))) < 500
for seed in range(20):
  assert len(waiting_in(f"drawn, seed {seed}", drawn(seed))) < 50
