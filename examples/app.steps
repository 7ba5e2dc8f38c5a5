# NAME COST [fails] [after STEP...]
configure  120ms
codegen     80ms  after configure
parser     260ms  after codegen
checker    140ms  after codegen
backend    120ms  after codegen
runtime    100ms  after configure
driver      60ms  after codegen
stdlib     110ms  after codegen
docs        70ms  after codegen
link       150ms  after parser checker backend runtime driver stdlib
unit        90ms  after link
system      90ms  after link
fuzz        80ms  after link
bench       70ms  after link
examples    40ms  after link
package     60ms  after unit system fuzz bench examples docs
