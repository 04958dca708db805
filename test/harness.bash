# Sourced by the scripts that run README.md's commands. It writes those to the file `commands`.
command -v curl > /dev/null || { echo "curl isn't installed" > "$SKIP_FILE"; exit 0; }

# The commands are the lines that are indented by four spaces.
sed -n "s/:8080/:$PORT/; s/^    //p" "$(dirname "${BASH_SOURCE[0]}")/../README.md" > commands

# Those before tmp/main give the server its tokens.
eval "$(sed '/^tmp\/main$/,$d' commands)"

# Returns once the server answers. It's stopped when the calling shell exits.
start_server() {
  "$PROGRAM" >> log 2>&1 &
  server=$!
  trap 'kill $server; wait $server' EXIT
  for _ in $(seq 600); do curl -sf "$URL/healthz" > /dev/null && break; sleep 0.05; done
}
