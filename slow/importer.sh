#!/bin/sh
# Adds the package to a new program, as a user would, and releases README.md's examples along with
# the calls that they don't make, and the claims in user_proofs.stet.
#
# That release proves some of the package's claims again, and doesn't get proofs/found/. So a proof
# that only just passes here may stop every user from shipping.
set -eu

package=$PWD
scratch=$(mktemp -d)
trap 'rm -rf "$scratch"' EXIT
mkdir "$scratch/program" "$scratch/cache"
cd "$scratch/program"

# A user has none of the proofs that this machine has found.
export STET_CACHE="$scratch/cache"

stet new . tool empty
rm -f src/* test/*
sed 's|^import braking|import acme/braking|' "$package/slow/user_proofs.stet" > src/user_proofs.stet
echo 'import ./user_proofs' > src/main.stet
sed -n '/^```stet$/,/^```$/p' "$package/README.md" | grep -v '^```' |
  sed 's/^fn main()/fn example()/' >> src/main.stet
cat >> src/main.stet <<'END'

data TooFast {}

fn main() {
  example()

  setup = Setup { rule: Rule { stages: [Stage { time_to_contact: 1.5, action: :brake(8) }] } }
  print_worst(setup)
  print_limits(setup)

  axis = Axis { from: 5, to: 20, step: 5 }
  report = braking.find_boundaries(setup, [axis; 4], ([speed, gap, lead_speed, deceleration]) => {
    braking.lead_car(braking.Speed.of(speed) else fail TooFast {}, gap, lead_speed, deceleration)
  })

  encounters = report.contacts().map(case => case.encounter)
  runs = encounters.map(encounter => braking.simulate(setup, encounter))
  if runs != braking.simulate_all(setup, encounters) { panic("the two versions disagree") }

  _ = braking.find_boundaries(setup, [axis], _ => braking.lead_car(10, 9), max_cases: 3) catch e {
    Console.print("{e}")
  }

  timed = braking.find_worst_boundaries(setup, [axis], _ => braking.lead_car(10, 9), braking.Timings {})
  _ = timed.safe_limits(1, from: :high) catch braking.NoSuchAxis(e) { Console.print("{e}") }

  _ = user_proofs.speed_limits(user_proofs.search(setup, [axis; 2]))
  _ = user_proofs.gap_limits(user_proofs.search_timings(setup, [axis; 2], braking.Timings {}))
}
END

stet add "$package" acme/braking
stet release
out/main > printed
grep 'km/h passes, and' printed
grep 'km/h passes at every timing' printed
grep 'm passes up to' printed
grep 'take larger steps or raise the limit' printed
grep 'the report has no axis 1' printed
