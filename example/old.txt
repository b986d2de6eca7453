# MEANING  ARGUMENT  SPELLINGS
verbose    none      -v --verbose
output     required  -o --output
color      optional  --color --colour
