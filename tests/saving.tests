// Saving experience and resuming it, including what older releases saved.

import headstart { Experience, Learner }
import json
import ./helpers/examples { office }

test "a rate that was learned near rest and saved is still used" {
  saved = `{"drives":{"samples":[]},"coasts":{"samples":[{"influence":5.000000,"rate":-0.103509}]},`
    + `"margin_micros":300000000}`
  expect Learner.resume(office, json.decode<Experience>(saved)).coasting_rate(5) == -0.103509
}
