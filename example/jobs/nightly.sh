#!/bin/sh
if ! sudo backup --ver /home >> /var/log/nightly 2>&1; then
  echo "the second try said: $(backup --ver /home)"
fi

ls /srv | xargs backup --ver
