// play.sh loads this into Node. On a busy machine, Chromium may still be writing to its profile when
// that folder is removed, which then fails with ENOTEMPTY. So this repeats just the removal.
//
// Running the whole check again wouldn't do, even if that were the only error that it printed, since
// the error takes the place of "the page is blank".
import fs from "node:fs";
import { syncBuiltinESMExports } from "node:module";

const most_tries = 50;
const pause_ms = 100;
const remove = fs.rmSync;

// Node's own `maxRetries` doesn't look again for files that have been added.
fs.rmSync = (path, options) => {
  for (let tries = 1; ; tries++) {
    try {
      return remove(path, options);
    } catch (error) {
      if (error.code !== "ENOTEMPTY" || tries === most_tries) throw error;
      Atomics.wait(new Int32Array(new SharedArrayBuffer(4)), 0, 0, pause_ms);
    }
  }
};

syncBuiltinESMExports();
