# MEANING  ARGUMENT  SPELLINGS
verbose    none      -v --verbose
version    none      --?
output     required  -o --output
color      optional  --color --colour
