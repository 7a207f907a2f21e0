1030 1032 989 1016 3969 975 963 991 959 963 991 951 1017 968 990 988 1030 1017 990 979 1025 993 964 1002 1018 997 1000 1045 981 1022 1048 1052
961 1015 1002 1074 4038 1030 1036 1016 965 1069 944 1023 1023 1004 1030 997 1024 1006 975 1029 980 1018 965 1006 1016 1035 963 981 998 965 1017 1074
1020 1018 972 1016 4015 1061 987 1038 987 989 985 1007 951 987 1046 941 1027 1023 985 974 1035 987 1008 991 963 1031 1019 968 1034 959 958 1026
985 998 1049 964 4018 985 1001 991 973 1000 969 999 968 990 1003 954 996 1021 1002 1028 967 1017 1008 911 998 1026 996 1000 994 993 965 977
928 1065 998 1005 4018 1015 996 948 960 1052 1012 1019 965 983 1007 974 1036 974 985 962 1010 1040 1005 998 987 1024 998 1054 990 986 982 938
1006 1002 948 961 3964 988 966 1023 1036 978 999 965 1040 964 973 999 973 1084 992 991 967 996 979 985 1030 980 1012 978 1030 974 968 991
1038 986 971 994 3976 1007 977 1008 1027 1014 1046 1008 1057 1039 990 1023 975 992 996 973 1008 996 1061 1023 991 977 981 977 975 999 956 989
1014 980 963 983 4025 974 1047 946 973 1018 1041 992 946 989 970 977 987 979 997 1003 989 942 993 916 1001 985 969 1064 1051 1041 1005 983
1013 1050 996 994 3980 996 1025 970 1032 1003 1069 1004 1038 967 1075 1001 996 1046 1003 960 1018 1016 998 984 948 1051 985 1010 983 976 1007 971
1028 948 1017 1036 3985 1005 1025 985 991 993 1084 973 993 985 981 970 978 1004 1035 1050 958 968 998 968 974 992 981 972 1006 974 990 1009
1021 1005 1033 1004 3952 1045 1088 1024 1049 1033 985 1018 977 981 1017 1002 978 954 1024 999 1003 971 975 997 940 1037 1000 1033 1029 981 1015 964
970 1041 982 975 4014 1000 1030 959 991 965 1000 991 970 944 956 1028 988 965 1005 964 1028 1026 1000 981 942 1014 1063 1005 982 1024 987 961
996 1018 942 1032 4050 998 984 955 1016 990 1037 1048 1038 1005 942 1041 986 989 1043 1022 970 989 990 994 962 1046 995 1020 1032 1067 1022 976
985 1027 1051 953 4060 982 993 986 1018 993 998 970 1045 1011 998 1068 1033 1091 1073 1075 1026 1033 1009 946 1017 992 1007 1030 991 1019 1000 997
984 996 990 1024 3927 1017 997 967 1024 998 1017 1042 1006 950 950 1006 1019 1275 1348 1242 1060 1011 927 1015 927 1027 984 1035 963 985 1034 949
1021 1045 968 995 4052 1046 1051 996 988 994 988 1025 1026 1016 979 1042 1141 1442 1807 1643 1290 1097 983 1028 1023 1047 1041 982 1056 985 963 991
989 972 1031 1016 4019 957 1057 1015 1037 1011 1012 1024 1005 1043 985 955 1121 1465 1828 1710 1322 1081 1002 1018 1018 976 945 1007 1016 1034 1035 1009
1037 982 986 1042 3963 1000 967 962 1067 945 1056 986 977 948 1008 1030 1091 1217 1496 1386 1182 1055 1022 990 1012 978 1008 970 956 982 996 979
991 983 1002 1055 4019 1027 1032 1027 1014 1027 1034 995 992 1000 999 1018 1006 1054 1124 1117 1041 963 994 1027 993 1039 985 993 1025 1036 991 1046
1006 1013 1056 1027 3994 999 972 1035 1012 1059 1039 1001 982 991 1040 997 1039 1048 1063 1022 1029 962 1012 1002 1030 946 991 1072 1006 986 1004 997
990 1019 1009 1036 4079 1023 1012 1046 958 1057 966 986 1003 959 981 1006 1014 958 909 1022 950 1012 1015 1026 983 982 1096 998 969 960 993 1054
1022 973 958 982 4000 1010 1016 1035 959 953 998 1019 983 1009 998 1037 994 986 1016 1032 981 997 978 966 1076 982 991 990 975 997 998 1012
983 957 996 1023 4040 998 992 978 1047 982 985 999 993 1003 1014 1053 1016 1014 955 1070 1017 1028 991 998 989 995 988 1025 1034 999 991 1027
994 1018 980 1044 3986 1018 1054 1013 993 1024 1048 932 989 996 1028 954 1026 1003 1018 969 1041 1082 1005 1019 968 913 998 994 1022 1003 959 931
1035 1031 996 993 4022 984 961 1040 957 988 1041 1016 1035 1048 1007 955 947 932 1024 956 997 1004 1012 1000 1041 1011 1034 998 1002 1006 1016 1025
985 1020 1088 916 4021 997 994 982 964 1009 978 1051 1011 1056 1004 956 1014 1007 1028 925 1003 1047 1003 936 1014 1016 1045 1019 969 1038 1023 1039
995 1034 935 958 4020 1052 1019 1006 996 988 1036 944 1009 1049 948 930 970 1001 1018 983 1026 984 950 1033 1001 980 949 920 967 1024 972 958
976 1020 1020 1040 3973 1049 1051 1015 1034 1054 1013 973 1018 1013 1023 1085 1002 993 1040 1002 962 1011 1033 949 1055 1062 966 1009 1014 1019 1010 1024
977 993 998 1015 4063 1029 968 1013 1062 1067 1055 1004 1025 1007 965 1003 988 961 996 989 993 1024 967 1004 1013 1010 1010 1004 951 935 983 988
972 976 988 1056 3998 1027 1023 1007 1032 983 995 964 997 1029 973 998 993 999 988 1010 961 1005 1054 966 1027 979 983 1059 1023 1021 1054 1022
998 928 1024 1055 3987 962 946 1020 925 1013 1027 986 967 992 1050 964 975 1018 981 1043 978 962 953 994 1036 1001 982 952 1009 979 1075 963
957 960 1007 1019 4008 1038 1023 982 1054 976 1007 1002 1037 1000 1011 938 998 1005 1049 946 962 1027 1075 1005 933 944 989 972 1016 1034 1026 971
