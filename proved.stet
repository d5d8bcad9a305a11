// Promises that take several calls, stated on functions that make them as a user would. This module
// is only here for its proofs, and the package's users can't import it.
//
// Each part is named for one of README.md's promises, and begins by naming any other claims behind
// it. The remaining promises are each about one call:
//
// - Declaring: the claims on `Schema.add` and `Schema.add_optional`, and those on `Catalog`. For
//   `add_following`, see `follower_is_only_added`.
// - Precedence: `are_right_readings` and `decided_text`, which `Schema.load` claims.
// - Problems: the first claim on `Schema.load`, and its `is_full_report`.
// - The reference: the claim on `Schema.reference`.
//
// core/specs.stet and its parts define the terms that the claims about loading use.

part proved/names, proved/values, proved/following, proved/rules, proved/warnings, proved/secrets

import ./core/catalog
import ./core/naming
import ./core/specs
import ./core/summary
import ./kinds { Kind }
import ./knobs { AnySetting, Refusal, Schema, Setting, Source, Values, Warning }
