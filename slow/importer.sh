#!/bin/sh
# Adds the package to a new program, as a user would. It checks that README.md's examples print what
# they're shown to. Then it releases them along with the calls that they don't make, and the claims
# in user_proofs.stet.
#
# That release proves some of the package's claims again, and doesn't get proofs/found/. So a proof
# that only just passes here may stop every user from shipping.
set -eu

package=$PWD
scratch=$(mktemp -d)
trap 'rm -rf "$scratch"' EXIT
mkdir "$scratch/cache"
cd "$scratch"

# A user has none of the proofs that this machine has found.
export STET_CACHE="$scratch/cache"

# Prints README.md's blocks in one language.
blocks() {
  sed -n "/^\`\`\`$1\$/,/^\`\`\`\$/p" "$package/README.md" | grep -v '^```'
}

stet new study tool empty
cd study
stet add "$package" acme/braking

# The later examples go inside the first one's main.
{ blocks stet | grep -v '^}$'; echo '}'; } > src/main.stet
stet build
tmp/main > ../printed
blocks text | diff - ../printed

sed 's|^import braking|import acme/braking|' "$package/slow/user_proofs.stet" > src/user_proofs.stet
{ echo 'import ./user_proofs'; sed 's/^fn main()/fn examples()/' src/main.stet; } > ../examples
cat ../examples - > src/main.stet <<'END'

data TooFast {}

fn main() {
  examples()

  setup = Setup { rule: Rule { stages: [Stage { time_to_contact: 1.5, action: :brake(8) }] } }

  axis = Axis { from: 5, to: 20, step: 5 }
  report = braking.find_boundaries(setup, [axis; 4], ([speed, gap, lead_speed, deceleration]) => {
    braking.lead_car(braking.Speed.of(speed) else fail TooFast {}, gap, lead_speed, deceleration)
  })

  encounters = report.contacts().map(case => case.encounter)
  runs = encounters.map(encounter => braking.simulate(setup, encounter))
  if runs != braking.simulate_all(setup, encounters) { panic("the two versions disagree") }

  _ = braking.find_boundaries(setup, [axis], _ => braking.lead_car(10, 9), max_cases: 3) catch e {
    Console.print("{e}")
  }

  timed = braking.find_worst_boundaries(setup, [axis], _ => braking.lead_car(10, 9), braking.Timings {})
  _ = timed.safe_limits(1, from: :high) catch braking.NoSuchAxis(e) { Console.print("{e}") }

  _ = user_proofs.speed_limits(user_proofs.search(setup, [axis; 2]))
  _ = user_proofs.gap_limits(user_proofs.search_timings(setup, [axis; 2], braking.Timings {}))
}
END

stet release
out/main > ../released
head -n "$(wc -l < ../printed)" ../released | diff - ../printed
grep 'take larger steps or raise the limit' ../released
grep 'the report has no axis 1' ../released
