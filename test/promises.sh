#!/bin/sh
# Allocation is only proved, and speed only tested, in native builds. This lists each line for
# authors that speaks of either without naming a build, itself or in its heading, and then fails.
awk '
  FNR == 1 { heading = "" }
  FILENAME ~ /\.md$/ && /^#/ { heading = $0 }
  FILENAME ~ /\.stet$/ && !/^ *\/\// { next }
  /[Aa]llocat|takes? about|as long as (it|one|the)|[0-9] [mn]?s[ ,.]/ {
    if (tolower(heading " " $0) !~ /native|as a script/) {
      print FILENAME ":" FNR ": " $0
      has_failed = 1
    }
  }
  END { exit has_failed }
' NOTES.md README.md fixed.stet angles.stet rounding.stet
