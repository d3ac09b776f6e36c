#!/usr/bin/env python3
# Times rounds with solar sites, each of 3,000 schools and about 100,000 machines.
import json, os, random, resource, subprocess, sys

# Each takes a few seconds at most. This leaves room for a slow machine.
MOST_SECONDS = 15


# Every school is solar, and there are just enough laptops, less those that are missing.
def all_solar(missing):
  batches = [{"donor": f"d{b // 100}", "model": f"m{b % 100}",
              "serials": [f"SN{b}-{j}" for j in range(11)]} for b in range(9000)]
  for batch in batches[:missing]: batch["serials"].pop()
  return {
    "models": {f"m{m}": {"kind": "laptop", "watts": 15 if m < 75 else 45} for m in range(100)},
    "donors": {f"d{d}": [] for d in range(90)},
    "inventory": batches,
    "schools": [{"name": f"s{i}", "region": "r", "pupils": 100 + i, "class_size": 60,
                 "working_computers": 1, "supply": "solar", "available_watts": 2000}
                for i in range(3000)]}


def mixed(models, seed):
  rng = random.Random(seed)

  def model(kind):
    is_light = rng.random() < .25 or kind == "monitor"
    return {"kind": kind, "watts": rng.randint(10, 30) if is_light else rng.randint(35, 90),
            "connectors": rng.sample(["vga", "dvi", "hdmi"], rng.randint(1, 2))}

  return {
    "models": {f"m{m}": model(["laptop", "desktop", "monitor"][m % 3]) for m in range(models)},
    "donors": {f"d{d}": [{"regions": [f"r{rng.randrange(10)}"]}] if d % 2 else []
               for d in range(300)},
    "inventory": [{"donor": f"d{rng.randrange(300)}", "model": f"m{rng.randrange(models)}",
                   "serials": [f"SN{b * 20 + j}" for j in range(20)]} for b in range(5000)],
    "schools": [{"name": f"s{i}", "region": f"r{rng.randrange(10)}",
                 "pupils": rng.randint(100, 999), "class_size": rng.randint(20, 70),
                 "working_computers": rng.randrange(10),
                 "supply": "solar" if rng.random() < .25 else "grid",
                 "available_watts": rng.randint(300, 5000)} for i in range(3000)]}


# The limit is on processor time, which other scripts that run beside this one don't use up.
def waiting_in(name, request):
  def limit(): resource.setrlimit(resource.RLIMIT_CPU, (MOST_SECONDS, MOST_SECONDS))

  run = subprocess.run([os.environ["PROGRAM"], "--json"], input=json.dumps(request), text=True,
                       stdout=subprocess.PIPE, preexec_fn=limit)
  if run.returncode < 0: sys.exit(f"{name}: no plan within {MOST_SECONDS} s")
  if run.returncode > 0: sys.exit(f"{name}: exit code {run.returncode}")
  return [entry["rank"] for entry in json.loads(run.stdout)["waiting"]]


assert waiting_in("all solar", all_solar(0)) == []
assert waiting_in("all solar, one laptop short", all_solar(1)) == [3000]
for models, seed in [(300, 1), (300, 2), (300, 3), (300, 4), (100, 3), (100, 8)]:
  assert len(waiting_in(f"mixed, {models} models, seed {seed}", mixed(models, seed))) < 500
