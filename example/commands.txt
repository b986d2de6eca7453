# From the nightly job
backup --ver --out 'last night.tar' /home
backup -vo weekly.tar /srv

# This one has a typing mistake.
backup --verbos --colr /home
