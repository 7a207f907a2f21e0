961 1012 1031 984 65535 998 1015 1035 962 959 1022 1015 1049 1031 997 991 1081 991 975 964 1003 1005 989 998 1009 1022 1035 1007 943 1022 955 995 65535 1000 975 1007 1104 998 1027 958 991 1021 997 1012 1003 968 1018 974 1059 984 1022 1000 1030 981 1032 996
1040 1020 1004 975 65535 1015 1052 988 1018 1016 1009 1007 1006 981 968 987 1019 1048 1031 1033 1025 1022 1006 1024 1056 990 978 1062 1008 1031 1028 964 65535 1056 1006 1024 1004 972 996 1012 1035 1022 1002 1043 976 1025 1035 991 943 971 1007 1017 1049 968 1000 1021
995 925 1026 1073 65535 971 987 1007 1079 1020 1004 1049 997 1059 978 985 1023 1045 1021 1010 942 977 981 983 1019 989 1025 1003 989 1004 1014 1027 65535 993 957 1051 1046 994 985 961 1005 1007 1069 1008 975 923 1045 1006 949 1006 949 1110 1035 1018 994 932
996 951 1019 932 65535 1039 1052 963 951 1028 1027 969 978 978 962 978 1040 1022 1065 997 996 969 996 958 944 1022 1046 1026 1042 1008 977 1003 65535 965 946 953 1000 1005 985 1045 1006 1018 1039 974 938 1024 978 1041 1011 1032 1024 934 1023 979 976 986
1024 1028 1032 948 65535 925 997 1019 976 1008 1007 1032 974 974 976 1055 1034 996 1007 1004 1006 993 989 960 980 1052 1017 1002 993 1002 1011 980 65535 1008 976 975 968 966 1028 925 992 981 980 1003 1036 1002 996 981 996 1029 988 964 960 965 956 1035
1011 992 1046 979 65535 1025 951 951 971 1029 1041 961 1033 988 988 983 990 943 968 961 1016 1066 1086 989 946 987 970 1063 1018 977 1030 1017 65535 983 992 1001 1004 989 1006 981 972 1048 1011 1014 950 995 1026 959 1035 988 1013 996 1007 1038 987 1049
975 971 1022 966 65535 1029 1038 944 1016 1060 1038 992 981 991 964 992 994 996 1038 993 954 1033 966 986 996 989 968 992 1069 981 996 1036 65535 1024 1027 938 973 1004 1016 1041 1015 992 1001 993 1008 1021 989 974 973 1035 1041 1031 1027 1026 1000 1021
967 994 977 1023 65535 997 1013 1043 975 970 1026 965 1014 982 997 944 1028 994 980 1069 1023 1111 1013 989 1003 1051 999 1014 1016 971 1004 984 65535 1028 1021 1002 971 937 1015 997 947 998 952 999 1005 1011 1007 1005 964 988 984 993 1009 1020 1052 919
1013 994 1072 1030 65535 1013 984 1031 967 997 996 997 982 942 1017 1045 1045 1048 1078 1049 1001 1000 1045 965 982 940 978 977 970 978 1057 994 65535 1070 998 945 1013 970 1052 961 982 949 1003 968 999 989 981 1030 1030 1002 972 966 1009 1076 986 975
978 965 969 994 65535 1000 984 949 1007 999 961 966 999 1033 1028 1065 1191 1364 1306 1206 993 991 1040 992 1045 999 1005 988 956 969 1070 1020 65535 1030 1018 1032 992 993 1031 989 958 993 985 1026 987 974 993 1050 999 1005 1000 1009 1029 1044 948 1043
1000 990 1076 995 65535 1031 967 1015 1023 996 926 989 994 966 1076 1116 1419 1744 1626 1258 1065 1017 984 997 956 1016 976 1007 971 984 1007 962 65535 999 998 977 1050 1044 1009 957 984 1022 998 1007 1035 1035 1025 984 1001 1088 1056 967 1011 1003 996 1033
989 990 988 997 65535 1025 958 986 975 1026 1007 1028 998 941 1033 1141 1485 1755 1709 1282 1044 1018 1012 972 946 922 982 1035 998 929 973 1013 65535 1037 1012 1006 967 986 989 976 1003 996 1063 1219 1302 1239 1083 970 998 1017 968 1040 989 1012 990 960
1065 963 1029 982 65535 975 987 1029 1062 973 1000 1030 980 1023 985 1091 1264 1480 1391 1123 1057 969 1024 1048 1019 983 1038 1005 961 989 1045 990 65535 989 947 984 1011 1007 995 933 1040 1038 1131 1364 1498 1396 1180 1088 950 993 977 1018 1046 991 961 1002
991 951 1028 983 65535 958 1035 954 1033 943 1044 988 951 993 1013 987 1050 1125 1095 945 996 1015 1009 1032 978 1081 1025 1010 1034 1030 1003 980 65535 1013 940 965 1015 1003 1009 1020 1006 1064 1071 1281 1493 1418 1185 1080 988 1037 1015 967 996 1066 1025 985
924 977 978 1002 65535 1024 1010 970 962 993 985 1095 987 981 1036 1005 970 1057 1004 964 1011 1016 989 1022 1026 972 935 924 996 1039 1032 1044 65535 1001 1033 952 1022 1012 997 986 965 1011 1084 1125 1243 1159 1082 983 1013 993 1010 981 963 990 1033 1050
990 1025 1024 1012 65535 1010 969 1037 1025 1020 920 1020 1022 960 1031 1003 995 978 969 987 1098 1006 1007 980 980 983 972 1028 991 1027 963 1029 65535 1021 997 972 1038 986 995 972 1007 989 1019 1043 1030 997 1031 1033 1022 964 1019 1012 1009 1014 990 1007
1029 984 954 997 65535 942 979 1019 995 1003 960 1029 1055 994 977 963 1028 1003 975 1038 1024 1019 944 997 1020 961 1029 1045 1033 977 978 1030 65535 1039 1038 997 987 941 1025 1072 985 985 1022 1016 963 982 967 1064 977 1027 1061 1060 1045 1052 961 989
977 991 1083 947 65535 961 1042 1041 984 1065 1002 1041 1010 982 988 996 1020 1004 1075 994 985 977 975 954 969 1029 1002 995 1011 1034 1019 1024 65535 992 975 997 974 988 994 993 992 984 1041 989 968 1006 966 966 1003 947 898 1009 1033 947 972 1018
937 972 962 994 65535 1028 995 1010 990 933 995 958 1000 973 990 993 1024 1024 968 999 1046 1016 977 996 989 1030 1001 1012 1070 956 968 945 65535 1027 1009 1052 938 972 1046 1033 1028 1028 1001 1000 1001 1027 995 1010 1046 964 976 1018 992 995 1066 1013
987 1035 1080 965 65535 1004 980 1069 1017 987 1016 975 981 1003 1076 929 1013 1043 1023 1061 1014 1005 996 973 1052 963 996 983 975 930 988 1004 65535 1027 995 980 1010 1021 971 952 968 1033 1032 972 1004 1027 1042 979 992 1045 1076 1048 964 1014 991 998
979 985 1000 1057 65535 1013 1001 976 993 1039 1026 1062 1008 999 949 1013 945 1048 980 1000 957 984 971 1036 1008 963 939 998 985 965 1019 994 65535 981 982 985 949 1020 1013 946 1003 1037 1007 1041 992 1000 959 971 942 972 1008 1016 1037 1004 969 1014
995 1056 1062 1030 65535 983 1006 977 1017 1022 1027 1007 972 973 996 1042 1050 1031 1011 1021 1026 1041 1027 951 1030 1012 985 1017 1009 998 947 1004 65535 998 950 1014 1023 1006 1013 989 979 1017 989 1006 1103 1023 1004 949 1003 1024 978 992 929 1018 981 1022
1043 995 1031 1008 65535 991 973 1041 1028 968 1027 977 952 1038 960 1037 1006 1029 1016 1037 1011 1018 1008 1035 988 1032 1048 998 1014 984 991 1008 65535 972 999 1006 1010 1022 944 1045 995 976 988 1014 1028 988 1005 950 1005 996 986 1028 1057 1033 975 1048
989 999 982 1014 65535 1005 993 995 987 1031 984 995 993 976 993 954 1013 1017 991 1049 974 1018 1015 983 992 1028 1002 1009 1044 1007 947 977 65535 996 966 938 1010 1047 961 932 1016 983 991 990 972 1014 1029 1011 983 1033 997 1018 971 1021 1023 1041
1001 1014 982 1028 65535 1034 988 962 998 994 977 1019 1030 1012 1035 1012 969 982 989 1022 1029 1004 1032 974 996 1047 1014 1033 941 948 973 1031 65535 981 969 969 973 1018 991 1059 1023 979 1007 995 1025 1028 989 1028 1018 997 1008 1021 990 979 1040 1000
982 1014 954 1002 65535 987 945 978 1028 994 962 1054 981 1046 984 955 1058 988 1026 1040 961 1003 982 1019 1000 961 1002 1024 991 1018 984 999 65535 1005 1040 1031 1031 1032 1014 968 1034 1054 1007 992 999 1038 1009 970 995 976 994 973 973 1046 1033 950
970 986 988 957 65535 950 1022 1022 989 980 1002 1005 935 961 1017 997 990 983 1010 1013 1109 967 1049 1015 1007 1006 988 1050 1016 999 996 1006 65535 990 982 1029 1055 1007 1055 1060 967 964 1031 996 986 963 1006 983 1007 1013 1022 990 984 1001 997 1006
984 993 982 982 65535 1036 984 1018 1011 1004 1021 983 1018 1009 892 1013 1039 1154 1173 1243 1149 1009 1043 1015 976 963 987 1074 1067 924 944 1021 65535 981 1023 1037 1134 1242 1180 1144 1009 1038 1022 1001 1005 999 943 990 1014 950 954 1034 1025 952 1015 999
1031 990 993 977 65535 996 980 989 977 1020 968 952 970 1034 985 1027 1088 1277 1709 1801 1446 1105 1017 962 992 982 1014 1011 980 1027 1037 1002 65535 1016 932 1039 1237 1479 1351 1228 1115 1064 927 1034 1006 1032 995 981 993 1047 1026 991 1012 1027 1018 999
980 977 986 983 65535 956 1028 965 959 999 1045 1040 987 968 984 983 1086 1498 2055 2231 1717 1208 1005 977 965 976 1017 992 902 1019 998 973 65535 905 955 1088 1262 1433 1303 1155 1061 965 1055 977 1011 964 1012 1000 1034 964 1000 1057 962 1011 1014 984
992 1045 1036 1018 65535 964 1003 1057 1033 957 935 979 1005 983 991 1020 1114 1397 1950 1965 1609 1184 977 1041 950 954 1085 1041 1012 1043 1036 964 65535 1045 998 1024 1067 1178 1124 1047 976 972 1007 1015 988 967 1011 1011 1040 984 987 1016 1048 998 997 970
988 1030 1027 1036 65535 1027 971 1019 925 997 972 1041 1004 1041 986 1066 1020 1223 1345 1380 1271 1056 1008 958 989 1004 978 1013 927 1029 987 1047 65535 979 986 1014 1037 1018 1005 1028 1030 945 967 979 1055 1039 1026 1016 964 1036 986 975 1062 954 1044 1007
971 1006 973 1006 65535 962 1085 984 1032 999 1022 960 967 895 1032 1015 969 1059 1093 1182 1056 1044 1022 1025 999 987 1023 1040 963 964 999 1058 65535 946 1026 1025 1064 1010 1067 979 1029 1004 962 991 1043 1036 988 1036 1029 1029 1009 1010 974 998 1004 977
991 1005 1007 1034 65535 987 1009 988 1011 985 1038 993 964 1024 1053 939 997 1006 1041 1057 1000 952 1022 1032 1015 1003 974 1078 962 952 1031 1009 65535 1012 1054 1046 983 1032 963 946 1039 986 932 1000 979 1016 998 976 977 1025 971 1004 969 1015 1057 1018
1036 1015 969 991 65535 1014 981 1020 977 1002 1000 963 1032 1002 1004 999 933 956 972 1032 982 1020 967 973 985 1034 947 995 1013 1005 1000 1025 65535 968 1020 975 989 1047 1078 1047 1014 975 976 1053 1011 956 1050 1019 1042 1013 931 977 996 995 1048 979
997 998 997 967 65535 918 1011 994 1007 967 1000 969 968 1011 1020 1019 999 988 1045 1040 980 966 1012 1010 971 1073 934 974 1008 1032 941 986 65535 1045 992 1001 972 1013 967 935 952 1002 958 1036 1041 1032 1021 1036 1009 1028 1015 1025 968 979 968 1027
1016 975 969 982 65535 997 993 978 996 1051 978 989 1054 1023 964 1035 960 1018 920 968 1029 981 977 1002 1000 985 979 1057 1048 1011 964 983 65535 1016 1051 984 1005 987 1005 978 1012 1037 988 990 1004 958 1058 958 989 972 1048 985 984 1060 996 975
1000 1006 976 994 65535 1023 1025 1027 996 1026 993 1037 1013 987 1039 952 969 975 996 961 962 940 1004 976 1070 1025 964 1042 1004 1035 965 1037 65535 987 973 988 1009 1077 1058 1048 993 990 1012 992 985 994 1027 998 1008 992 994 990 1040 1008 1048 995
1034 956 987 998 65535 997 971 995 979 1000 991 968 987 1001 960 1003 1040 993 1018 1020 975 1042 1080 968 1069 978 1047 943 1036 1005 959 974 65535 972 1012 995 921 990 1015 1003 1054 942 1008 1001 1023 958 959 995 1003 943 1012 1000 1024 917 1016 972
985 1025 1054 1005 65535 1042 972 995 984 969 1006 1065 1008 1016 999 1036 1006 972 1003 1046 998 1038 998 1065 1009 1021 991 1027 993 953 1010 962 65535 1025 1001 1022 918 1049 980 1022 1082 949 987 1011 1014 946 971 1048 981 1018 957 971 942 1009 1037 1003
