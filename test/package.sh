#!/bin/sh
# Adds the library to another program, as a user would, and runs README.md's examples there.
# That program also looks up a check that the policy has, and one that it doesn't.
set -e

library=$(cd "$(dirname "$0")/.." && pwd)
scratch=$(mktemp -d)
trap 'rm -rf "$scratch"' EXIT

cd "$scratch"
stet new caller tool empty
cd caller
stet add "$library" it/standing

sed -n '/^```stet$/,/^```$/p' "$library/README.md" | grep -v '^```' > src/main.stet
cp "$library/example/policy.json" src/
grep bo-mac "$library/example/laptops.jsonl" > src/laptop.json
cat >> src/main.stet <<'END'

const policy_file: Str = embed "policy.json"
const laptop_file: Str = embed "laptop.json"

fn main() {
  policy = Policy.from_json(policy_file)
  for id in ["firewall", "bluetooth"] {
    Console.print(policy.check(id)?.title else "no such check")
  }

  noon = Moment.from_seconds(1_799_323_200)  // This is on 2027-01-07.
  Console.print(warning(policy_file, laptop_file, noon) else "nothing to fix")

  // The laptop stays blocked when it stops reporting.
  laptop = json.decode_strict<Laptop>(laptop_file)
  (_, stored) = daily(policy, laptop, noon, none)
  (text, _) = daily(policy, Laptop { ..laptop, report: none }, noon + 24h, stored)
  Console.print(text.lines()[0])
}
END

stet run > out
{
  printf 'Firewall\nno such check\n'
  sed -n '/^bo-mac/,/^$/p' "$library/example/notices.txt"
  echo 'bo-mac: blocked'
} | diff - out
