# What the scripts in this folder share. It has no #! line, so it isn't run as a test.

# taking TONNES prints the limits of a voyage whose one leg takes that weight.
taking() {
  echo 'from,to,min_weight,max_weight,min_trim,max_trim,min_list,max_list'
  echo "Oslo,Brest,0,$1,-500,500,-50,50"
}

# adding NAME TONNES prints a change that adds one container on that leg.
adding() {
  echo 'action,container,from,to,weight,forward,starboard'
  echo "add,$1,Oslo,Brest,$2,0,0"
}

# await FILE TEXT waits up to 30 seconds for a file, which needn't exist yet, to have that text.
await() {
  for _ in $(seq 300); do
    if grep -qsF -- "$2" "$1"; then return; fi
    sleep 0.1
  done
  echo "expected '$2' in $1, but got: $(cat "$1")"
  exit 1
}
