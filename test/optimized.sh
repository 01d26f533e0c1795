#!/bin/sh
# Runs the tests again on optimized code, so that it's compared with the plain versions too, byte
# for byte and at other options than the defaults.
exec stet test --optimized --fresh
