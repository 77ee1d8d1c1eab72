#!/bin/sh
# Starts the built server, opens its first screen in Chromium, and saves a picture in tmp/frames.png.
# It fails on a 500, or if the page is blank, or logs or throws an error.
# It's skipped if Chromium doesn't start. To have it fail instead, as in CI, remove --skip-without-chromium.
cd "$(dirname "$0")/.." || exit

# The last line kills Chromium and at once removes the profile that it gave it. On a busy machine
# Chromium's helpers are still writing there, and the removal fails with ENOTEMPTY.
# So Chromium gets another profile, in tmp/play, which stays until the next run.
if chromium=$(command -v "${CHROME:-${CHROME_PATH:-chromium}}"); then
  rm -rf tmp/play && mkdir -p tmp/play || exit
  cat > tmp/play/chromium <<'LAUNCHER'
#!/bin/sh
for word; do
  shift
  case $word in --user-data-dir=*) word="--user-data-dir=$(dirname "$0")/profile" ;; esac
  set -- "$@" "$word"
done
exec "$REAL_CHROMIUM" "$@"
LAUNCHER
  chmod +x tmp/play/chromium || exit
  export REAL_CHROMIUM="$chromium" CHROME="$PWD/tmp/play/chromium"
fi

exec node "$STET_ROOT/web/browser/screenshots.mjs" --skip-without-chromium "$PROGRAM" tmp/frames.png
