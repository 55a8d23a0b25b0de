#!/bin/sh
# Runs the built program on problems that are large in each direction.
set -e

# Both modes have to give the verdict, with its exit code.
expect_verdict() {
  verdict=$1 expected_code=$2
  shift 2
  for arguments in "prove problem --out proof $*" "check problem proof"; do
    code=0
    "$PROGRAM" $arguments > out || code=$?
    if [ "$code" != "$expected_code" ] || ! grep -q "^$verdict:" out; then
      echo "$arguments: expected $verdict, but got exit code $code and: $(cat out)"
      exit 1
    fi
  done
}

# One piece takes nearly all of the default budget.
cat > problem <<END
x' = y
y' = -x
start x in [0.9, 1.1]
start y in [0, 0]
target x in [-1.11, 1.11]
time 230000
END
expect_verdict proved 0

# This is true, but only just, along a whole edge. So the pieces multiply until the budget is gone.
cat > problem <<END
x' = 1
y' = y^2
start x in [0, 1]
start y in [0, 0.5]
target x in [0, 2]
time 1
END
expect_verdict undecided 1

# Forty variables, in Lorenz's model of 1996, at the highest order.
for i in $(seq 0 39); do
  echo "x$i' = (x$(((i + 1) % 40)) - x$(((i + 38) % 40)))*x$(((i + 39) % 40)) - x$i + 8"
  echo "start x$i in [$i/10, $i/10 + 1e-9]"
  echo "target x$i in [-20, 20]"
done > problem
echo "time 1" >> problem
expect_verdict proved 0 --order 60

# Its box is shortened in all forty variables, and one needs more digits to stay in a tight target.
"$PROGRAM" check problem proof | awk '$1 == "x39" { gsub(/[][,]/, ""); printf "target x39 in [%s - 1e-9, %s + 1e-9]\n", $3, $4 }' > tight
grep -v '^target x39' problem >> tight
"$PROGRAM" check tight proof --digits 1 | tail -n 1 | grep -Eq '^  x39 in \[-?[0-9.]{8,}, -?[0-9.]{8,}\]$'

# The same, with a condition on all of them that has little room at the start.
echo "always $(seq -s ' + ' -f 'x%g^2' 0 39) >= 205.3" >> problem
expect_verdict proved 0

# The same, with one that's only just broken, so that most ends need more digits than are asked for.
echo "always $(seq -s ' + ' -f 'x%g^2' 0 39) <= 205.4 - 1e-9" >> problem
expect_verdict disproved 3
"$PROGRAM" check problem proof --digits 1 > out || [ $? = 3 ]
tail -n 1 out | grep -q '^  x39 in \[3\.9[0-9]*, 4\]$'

# Corners with as many digits as a problem may have are split, written and read back.
cat > problem <<END
x' = -x^2
start x in [1/2 + (1/3)^2580, 4 - (1/7)^1450]
target x in [0.333, 0.801]
time 1 + 0.5^4090
END
expect_verdict proved 0

# The variables' sizes are twenty powers of ten apart.
cat > problem <<END
x' = -x^2
y' = -1e20*y^2
start x in [1/2, 4]
start y in [1e-20, 1e-20]
target x in [0.333, 0.801]
time 1
END
expect_verdict proved 0

# An orbit passes a thousand obstacles, and has a thousand instants to be near its circle at.
for i in $(seq 1 1000); do
  echo "never (x - $i/500 + 1)^2 + (y - 1.1)^2 <= 0.005"
  echo "always x^2 + y^2 in [0.97, 1.03] during [$i/150, $i/150]"
done > problem
cat >> problem <<END
x' = y
y' = -x
start x in [0.99, 1.01]
start y in [0, 0]
time 7
END
expect_verdict proved 0
