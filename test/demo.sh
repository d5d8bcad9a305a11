#!/bin/sh
# Runs the built demo with a real environment and a real file.
set -e
. test/support/scratch.sh
stet build demo/main.stet --dev -o "$work/demo"

# Runs the demo with just the variables that follow, and expects an exit code and the text on stdin.
check() {
  expected=$1 file=$2
  shift 2
  code=0
  env -i HOME=/nowhere "$@" "$work/demo" "$file" >"$work/out" 2>&1 </dev/null || code=$?
  diff - "$work/out"
  test "$code" = "$expected"
}

check 0 demo/shop.conf SHOP_PORT=9000 SHOP_DB_PASSWORD=swordfish <<'END'
warning: listen in "demo/shop.conf" is deprecated; use port (or SHOP_PORT)
warning: unknown key "db.pasword" in "demo/shop.conf"
port = "9000" (SHOP_PORT in "environment")
log_level = "info" (default)
rate_limit = "100/1m" (rate_limit in "demo/shop.conf")
db.host = "db.example.com" (db.host in "demo/shop.conf")
db.password = <secret> (SHOP_DB_PASSWORD in "environment")
Serving on port 9000 from db.example.com.
Each client gets 100 requests every 60s.
END

check 2 demo/shop.conf SHOP_PORT=http SHOP_RATE_LIMIT=100 <<'END'
error: SHOP_PORT in "environment" must be an integer from 1 to 65535, but is "http"
error: SHOP_RATE_LIMIT in "environment" must be a rate such as 100/1m, but is "100"
error: db.password (or SHOP_DB_PASSWORD) is required, but isn't set
warning: listen in "demo/shop.conf" is deprecated; use port (or SHOP_PORT)
warning: unknown key "db.pasword" in "demo/shop.conf"
END

printf 'port = 1\ndb.password: c2VjcmV0=\n' >"$work/bad.conf"
check 2 "$work/bad.conf" <<'END'
error: line 2 isn't of the form key = value
END

printf 'port = 1\ndb.password =\nc2VjcmV0cw==\n' >"$work/wrapped.conf"
check 2 "$work/wrapped.conf" <<'END'
error: line 3 isn't of the form key = value
END

"$work/demo" --help | grep -qx '    Deprecated: listen, SHOP_LISTEN'
