hour,metres
3,2.0
9,-2.0
