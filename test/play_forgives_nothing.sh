#!/bin/sh
# Runs play.sh with a stand-in for the browser, whose first try fails and whose later ones are clean.
play=$(cd "$(dirname "$0")" && pwd)/play.sh
stand_in=$(mktemp -d) || exit
trap 'rm -r "$stand_in"' EXIT

cat > "$stand_in/node" <<'END'
#!/bin/sh
[ -e "$0.tried" ] && exit 0
touch "$0.tried"
echo "FAILED: $FAILURE"
exit 1
END
chmod +x "$stand_in/node"
PATH=$stand_in:$PATH

# A blank page can be reported as just the error in tidying up, so that has to fail by itself too.
tidying="screenshots.mjs stopped: Error: ENOTEMPTY: directory not empty, rmdir '/tmp/browser-1/Default'"
for failure in "Error: boom; $tidying" "Error: boom" "$tidying"; do
  rm -f "$stand_in/node.tried"
  if FAILURE=$failure "$play" > /dev/null; then
    echo "play.sh forgave this: $failure"
    exit 1
  fi
done

# The next try is clean, so it was those failures that play.sh stopped for.
"$play"
