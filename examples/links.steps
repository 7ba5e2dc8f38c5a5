# Memory allows only two links at once.
pool link 2

lib         1s
app         3s  in link  after lib
tests   2500ms  in link  after lib
bench       2s  in link  after lib
tool    1200ms  in link  after lib
package  500ms           after app tests bench tool
