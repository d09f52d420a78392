+--- attic ---+==desk==+
| sda | -old- +- ssd --+
+-----+-------+--------+
| A   | B     | A      |
+-----+-------+--------+
|     |       | B      |
+-----+-------+--------+
| C   |       | C      |
+-----+-------+--------+
| D   |       | D      |
+-----+-------+--------+
| E   |       |        |
+-----+-------+--------+
file photos = A B C D
file scratch = E
