// One schema with a rule of each form.

import knobs { Schema, Setting, Source }
import knobs/kinds
import ./helpers { error_text, is_in_order, load_error, never_passes, printed, shop_sources }

data Shop {
  min: Setting<Int>,
  max: Setting<Int>,
  tls_on: Setting<Bool>,
  tls_key: Setting<Text?>,
  token: Setting<Text?>,
  token_file: Setting<Text?>,
}

fn without_rules() -> (Schema, Shop) {
  var schema = Schema.new("SHOP_")
  shop = Shop {
    min: schema.add("pool.min", kinds.integer(), "", default: "1"),
    max: schema.add("pool.max", kinds.integer(), "", default: "10", aliases: ["pool.size"]),
    tls_on: schema.add("tls.on", kinds.boolean(), "", default: "false"),
    tls_key: schema.add_optional("tls.key", kinds.text(), "", secret: true),
    token: schema.add_optional("token", kinds.text(), "", secret: true),
    token_file: schema.add_optional("token_file", kinds.text(), ""),
  }

  (schema, shop)
}

fn with_rules(needs_token: Bool = true) -> (Schema, Shop) {
  (plain, shop) = without_rules()
  var schema = plain
  schema.check2("the minimum can't exceed the maximum", shop.min, shop.max, is_in_order)
  schema.required_when(shop.tls_key, shop.tls_on, "true")
  tokens = [shop.token.untyped(), shop.token_file.untyped()]
  if needs_token { schema.exactly_one(tokens) } else { schema.at_most_one(tokens) }
  (schema, shop)
}

fn breaking_all_three(schema: Schema) -> List<Source> {
  shop_sources(
    schema,
    [("SHOP_POOL_MIN", "20"), ("SHOP_TLS_ON", "YES")],
    [("pool.min", "2"), ("tls.kye", "hunter2")],
  )
}

test "all three rules break at once" {
  schema = with_rules().0
  error = load_error(schema, breaking_all_three(schema)) else panic("it loaded")
  expect "{error}".lines() == [
    `error: the minimum can't exceed the maximum: pool.min = "20" (SHOP_POOL_MIN in "environment")`
      + `; pool.max = "10" (default)`,
    `error: tls.key is required when tls.on is "true": tls.key isn't set; `
      + `tls.on = "YES" (SHOP_TLS_ON in "environment")`,
    `error: exactly one of token, token_file must be set: token isn't set; token_file isn't set`,
    `warning: unknown key "tls.kye" in "shop.conf"`,
  ]
  expect error.problems[0] is :broken_rule(_, keys, _) and keys == ["pool.min", "pool.max"]
}

test "all three rules hold" {
  (schema, shop) = with_rules()
  ranked = shop_sources(
    schema,
    [("SHOP_POOL_MIN", "20"), ("SHOP_TLS_ON", "off")],
    [("pool.min", "99"), ("pool.size", "20"), ("tls.on", "true"), ("token_file", "")],
  )

  values = schema.load(ranked)
  expect values.get(shop.min) == 20 and values.get(shop.max) == 20 and not values.get(shop.tls_on)
  expect values.get(shop.tls_key) is none and values.get(shop.token) is none
  expect values.get(shop.token_file) == ""
  expect printed(values.warnings)
    == [`pool.size in "shop.conf" is deprecated; use pool.max (or SHOP_POOL_MAX)`]
  expect values.summary() == without_rules().0.load(ranked).summary()
}

test "one rule is skipped, and another is judged" {
  (needs_token, sentence) = each(
    (true, "exactly one of token, token_file must be set"),
    (false, "at most one of token, token_file may be set"),
  )

  schema = with_rules(needs_token).0
  ranked = shop_sources(
    schema,
    [("SHOP_POOL_MIN", "20"), ("SHOP_POOL_MAX", "ten"), ("SHOP_TOKEN", "swordfish")],
    [("pool.max", "5"), ("token_file", "/run/token")],
  )

  expect error_text(schema, ranked).lines() == [
    `error: SHOP_POOL_MAX in "environment" must be an integer, but is "ten"`,
    "error: {sentence}: "
      + `token = <secret> (SHOP_TOKEN in "environment"); `
      + `token_file = "/run/token" (token_file in "shop.conf")`,
  ]
  expect (load_error(schema, []) is not none) == needs_token
}

test "each entry of the reference ends with its rule" {
  pool = "the minimum can't exceed the maximum (pool.min, pool.max)"
  tls = `tls.key is required when tls.on is "true"`
  token = "exactly one of token, token_file must be set"
  plain = without_rules().0.reference().split_text("\n\n").map(entry => "{entry}")
  expected = List.filled_by(6, at => "{plain[at]}\n    Rule: {[pool, tls, token][at / 2]}")
  expect with_rules().0.reference() == expected.join("\n\n")
}

test "a refused rule changes nothing" {
  (before, shop) = with_rules()
  var schema = copy before, other = Schema.new("SHOP_")
  port = other.add("port", kinds.integer(), "")
  token = shop.token.untyped()

  expect schema.required_when(shop.tls_key, shop.tls_on, "maybe") fails :invalid_value(
    "tls.on",
    "true or false",
  )
  expect schema.required_when(shop.tls_key, shop.token, "swordfish") fails :secret_value("token")
  expect schema.exactly_one([token]) fails :too_few_settings
  expect schema.at_most_one([token, token]) fails :repeated_setting("token")
  expect schema.check(" ", shop.min, never_passes) fails :invalid_sentence(" ")
  expect schema.check("a\nb", shop.min, never_passes) fails :invalid_sentence("a\nb")
  expect schema.check("no port will do", port, never_passes) fails :foreign_setting("port")

  expect schema.reference() == before.reference()
  ranked = breaking_all_three(schema)
  expect error_text(schema, ranked) == error_text(before, ranked)
}
