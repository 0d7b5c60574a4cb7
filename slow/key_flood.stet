// For five minutes, 600 devices each start just under once a second, with a new idempotency key.
// After `stet build`, run:
//
//     PROGRAM=$PWD/tmp/main DATA=$(mktemp -d) PORT=8081 URL=http://127.0.0.1:8081 \
//       stet run slow/key_flood.stet
import /test/key_flood { flood }

fn main() { flood(memory: "64M", starts: 300, period: 1010ms) }
