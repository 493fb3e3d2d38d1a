
1164286278 30806 57 2 5801
