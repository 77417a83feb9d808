112 112 111 111 110 110 111 112 112 111 110 109
111 106 104 104 105 107 109 110 110 109 107 106
110 104 102 103 102 103 105 107 109 107 104 103
109 103 102 108 107 102 101 102 103 102 101 100
109 104 102 102 101 101 100 100  99  99  98  97
110 107 105 107 107 104 102 103 104 103 102 101
111 108 103 102 108 108 107 108 108 107 105 104
112 111 110 110 110 111 111 112 111 110 109 108
