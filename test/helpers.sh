# What the scripts share. It doesn't begin with #!, so it isn't run as a test.

same() { [ "$1" = "$2" ] || { echo "expected '$2', but got '$1'"; exit 1; }; }
