1016 943 975 1002 1047 1000 947 1010 962 1039 992 1057 996 967 953 988 1014 1038 1009 976 1016 954 1016 976 1048 1032 1012 967 1018 1012 982 980 1041 987 1014 1045 952 1057 1032 979 14 12 26 3 26 21 15 17 18 18 26 14 27 27 18 24 16 20 23 33 20 19 20 19
965 1060 980 981 977 1022 1095 1097 1032 1011 999 968 1024 997 1067 991 968 941 943 1020 1011 963 951 1009 989 1007 999 975 944 1004 1003 1006 1030 1030 984 1019 930 1022 999 1033 27 14 19 28 16 20 16 24 22 14 10 5 26 17 15 16 14 25 24 5 20 21 18 21
1054 1010 1039 1033 951 1058 1007 991 1027 1073 975 978 1012 943 964 1002 1025 1018 1028 1035 986 989 990 990 1036 1028 933 1016 966 964 1042 1043 1038 1022 1059 963 1028 978 980 947 30 32 26 16 21 13 18 30 31 25 25 19 23 19 23 16 27 19 22 19 31 26 15 14
1019 1004 993 1008 1054 998 1047 985 993 1011 998 984 966 990 987 1000 1035 1017 1038 1007 1015 1021 1024 1034 983 1015 1007 1041 1028 982 1014 1024 1003 1042 1009 960 1011 1026 975 1023 1 34 11 17 18 11 22 14 11 4 25 28 18 22 31 23 28 27 25 24 28 22 21 15
934 971 990 1035 990 937 1023 1041 1011 1011 1010 999 1047 974 977 954 985 979 980 1007 1035 957 1005 978 979 987 1013 949 1050 998 978 949 1036 1024 1030 1006 1058 1052 1071 1013 27 18 21 18 21 21 20 20 21 17 15 17 25 25 28 37 13 26 11 16 15 21 29 31
1012 1033 1015 961 1055 981 984 999 970 980 1025 970 980 945 940 1011 1015 989 1056 969 1018 977 1000 1017 957 1046 998 1003 996 1013 961 962 1012 994 988 1011 1052 967 921 990 8 19 14 20 33 20 9 13 13 10 23 21 27 26 19 16 17 20 16 9 36 30 18 17
989 1015 990 929 1009 1018 956 954 998 965 1034 1028 945 1016 953 977 1044 992 1022 987 1066 1001 1100 1019 989 1003 992 1051 967 1030 1049 1036 958 1043 1029 1038 968 1006 1039 1005 22 17 19 20 38 19 17 13 23 21 17 9 33 19 15 22 14 18 7 16 2 26 20 18
999 953 998 998 1027 974 981 996 1005 1001 1007 1027 1008 1011 994 951 1017 985 994 957 1055 1035 987 1016 1030 1066 1006 1031 971 991 992 989 962 1018 968 970 994 1045 1036 994 12 10 20 25 26 19 14 23 28 20 23 18 18 30 16 29 17 20 26 25 16 19 20 20
997 1027 967 1028 1031 959 998 974 948 1002 1022 997 1032 1021 944 996 1032 1046 960 950 1012 991 1005 983 1024 1022 988 1001 997 1020 1010 1011 1022 1003 984 1030 985 959 972 1002 17 17 21 23 18 17 21 26 11 16 12 15 25 34 19 13 13 25 27 27 25 16 15 20
1026 983 968 1039 952 1050 964 1023 986 1043 1007 1083 1165 1127 1021 993 974 1006 880 1036 1066 1005 971 977 970 965 1042 923 970 997 954 1054 988 1002 986 992 973 1038 970 974 24 12 32 18 19 32 10 32 15 15 26 32 19 21 20 19 22 20 15 13 4 22 16 21
1015 1000 1022 1007 1033 995 981 1024 964 1049 1057 1258 1550 1555 1189 1038 1033 1084 930 987 979 959 1070 1011 1008 990 1042 1024 990 982 1015 999 967 985 977 1042 949 1020 1001 996 16 27 17 29 23 21 15 20 22 27 12 15 14 15 8 25 29 9 29 16 23 30 19 26
993 1005 980 1008 1004 1034 1002 954 981 1065 1104 1509 1882 1870 1453 1164 972 974 971 976 997 997 1036 1016 995 1001 1007 1027 1060 988 1031 1008 990 1014 976 1094 1022 987 1003 983 18 18 14 13 29 20 24 17 17 17 37 28 26 21 18 24 27 11 14 26 21 18 13 9
969 976 1000 1019 1013 1027 988 1054 1010 1029 1125 1385 1853 1791 1380 1088 977 1022 1005 1073 975 986 980 976 960 984 1001 1065 1062 1041 966 1018 1030 1024 978 1038 994 986 1061 1030 23 30 19 8 30 20 21 19 34 21 16 10 21 11 21 24 30 21 9 2 20 24 8 31
1005 1066 964 958 1043 1038 957 1031 1026 1015 1025 1173 1328 1318 1148 1081 962 1078 982 1020 963 1027 964 1082 1013 1040 1018 982 1004 1038 1036 949 1031 960 1063 1034 1003 1005 994 1000 24 21 25 19 30 7 21 23 22 29 18 14 20 17 26 21 13 9 34 15 29 18 18 21
935 970 1008 965 965 957 1051 998 932 958 1012 1040 1102 1064 1060 1008 1003 1002 1010 971 1039 1034 1009 1028 976 1016 998 979 1013 967 974 1012 1021 988 979 1013 1005 1005 975 947 17 27 21 18 18 31 20 25 15 19 21 22 32 19 20 23 12 19 26 17 29 30 23 24
1012 1064 1031 993 966 963 944 1017 979 1048 1010 1020 1019 1024 1027 995 997 996 1036 961 952 917 1053 1011 1056 1053 1028 1001 966 989 1004 989 1005 996 1054 984 1011 1001 1010 1010 22 24 12 19 20 40 13 16 25 12 29 11 11 31 19 19 15 29 17 10 22 9 24 17
1056 963 1009 979 949 962 1013 982 1039 1010 1034 1019 1013 1012 1032 969 1037 1015 991 1034 1002 932 1005 1001 1015 991 1022 960 961 978 949 1034 1025 993 1002 1034 972 1029 1026 989 25 18 12 28 14 7 16 16 22 15 26 21 21 20 27 12 15 12 22 27 33 20 14 23
973 1014 985 1016 1007 996 1026 1035 1028 960 1024 1029 1064 994 1010 1090 1018 1000 1013 983 1031 1009 1051 993 1026 1057 981 1053 955 988 954 1001 942 957 938 1002 986 999 950 957 14 23 16 16 21 28 26 25 13 23 12 23 22 6 11 24 19 24 15 21 16 29 16 19
914 947 1001 1051 975 1044 1079 958 1015 979 1009 987 1019 956 1031 995 1028 977 1063 1037 1025 1039 982 956 956 936 996 990 929 969 1011 967 948 987 1002 991 994 1031 1046 1004 16 16 5 10 16 21 10 23 25 29 19 19 18 20 16 18 25 25 19 18 21 13 12 17
985 1001 1024 1009 1045 999 1037 1022 977 998 973 934 1039 994 1051 952 988 1036 1019 1052 1043 973 970 1046 984 1013 978 1010 1006 998 1017 971 1061 1008 988 1013 980 969 972 1009 27 32 22 22 10 22 10 33 26 13 32 9 22 25 26 18 31 16 14 12 16 8 18 18
1016 1006 1001 981 1027 1002 994 1059 1000 998 968 1031 974 1075 1006 989 976 1070 1018 998 1011 1050 981 1011 979 957 1035 1005 974 992 997 1068 1011 1005 989 1003 1017 1027 932 995 21 25 13 17 22 22 15 11 21 24 25 24 28 13 25 10 19 20 22 21 26 17 22 15
1027 1035 1032 1056 969 998 974 1041 989 1024 1026 966 1046 1032 979 1009 1003 1056 1014 1044 1015 1028 981 988 1033 1006 992 992 973 1009 996 988 1007 1006 1015 956 1005 954 1026 995 30 20 21 24 28 25 22 17 12 33 19 -4 20 30 27 20 15 21 19 21 22 17 16 22
970 999 1025 958 1033 974 1058 1010 1003 1058 990 979 1048 987 975 1002 1004 1012 1024 1004 1011 1068 967 1080 981 1001 1099 1042 1027 1032 984 976 1022 1034 965 1005 1009 1015 979 1012 18 12 14 25 17 8 28 17 14 22 14 20 29 19 9 20 20 14 16 9 15 27 19 18
996 970 966 1044 1001 1003 976 996 1023 988 1015 972 1025 949 1014 950 1061 965 954 948 1002 1014 1017 964 997 996 1020 1051 1033 1053 1049 979 1036 1034 1008 995 989 1007 1016 990 27 10 25 4 22 18 21 14 26 19 19 28 12 25 13 22 2 12 9 24 18 14 24 27
973 1005 967 1000 965 1014 1041 976 1042 968 976 1004 983 956 1015 1004 1025 993 1064 1000 1047 991 1007 973 974 1031 1023 1015 978 980 958 950 1102 1006 979 1034 987 1014 1031 1003 20 14 17 21 20 34 26 4 15 19 16 18 18 26 18 9 19 33 22 17 27 23 31 45
1017 1043 1038 1023 991 1023 976 1004 975 940 995 1031 933 1004 1019 1013 1033 1061 979 1054 1044 950 972 1011 988 1034 1016 980 1060 992 1069 1140 1116 1050 1048 1010 975 1011 960 972 29 15 20 18 16 13 20 21 24 19 24 24 24 28 15 20 8 21 3 20 20 15 15 19
1010 1012 1002 978 1012 995 990 975 1027 1034 991 973 992 1017 980 973 1051 982 960 954 1035 990 984 996 971 1001 1086 1010 1026 1051 1201 1522 1468 1344 1045 985 974 1027 996 950 25 26 23 21 17 16 17 36 25 23 16 28 20 14 18 33 12 15 25 19 12 23 20 21
993 1029 966 935 976 1020 935 991 999 986 1003 963 1017 1016 1025 1008 980 1043 1016 1041 937 961 976 982 957 988 1033 1007 1007 1086 1398 1845 1896 1464 1113 1091 1036 976 978 1001 18 19 28 14 7 9 11 14 19 29 13 10 25 19 29 24 20 20 16 29 25 18 20 25
993 1043 1018 971 985 1027 987 1009 1009 1026 1006 976 1014 1000 1020 1004 1003 985 1010 1062 1008 1048 977 1061 950 1033 984 996 986 1112 1258 1735 1848 1447 1095 1011 1001 1033 1036 1047 27 3 23 9 28 26 16 26 20 13 17 16 23 20 22 26 25 27 10 22 20 26 7 30
984 1012 1002 956 1043 1046 1011 1044 1033 1015 1011 1027 1000 1007 947 973 1031 993 1046 1013 1003 929 1023 964 1009 1020 993 988 1012 1054 1208 1345 1363 1254 1024 1019 999 957 939 958 21 25 16 23 15 28 10 30 20 24 28 20 26 14 24 19 27 24 13 23 27 14 23 22
976 978 979 994 1033 992 974 1019 1074 1010 967 1043 968 983 1026 986 985 1007 951 971 1002 954 974 1016 1030 914 995 1025 1029 1031 1002 1063 1078 1059 942 1028 1049 970 1015 927 20 13 5 24 21 19 14 23 22 19 20 33 14 28 16 17 16 20 21 36 29 14 20 7
904 968 979 951 1041 962 1009 1006 1025 1044 993 986 1019 1078 992 978 1010 989 990 961 989 1021 995 1051 998 1000 987 1048 1031 1014 982 991 941 1021 975 1032 994 966 1005 1003 15 25 9 27 21 22 20 22 17 19 24 21 15 10 26 18 12 8 21 8 29 14 24 7
964 1019 1001 992 1008 1047 990 1011 989 954 937 1055 1015 986 1034 931 991 1050 999 1014 940 1017 1009 980 1012 994 958 1028 1036 996 1018 1036 1088 987 986 987 987 1004 994 1031 26 26 15 12 29 10 14 18 30 16 11 24 23 26 29 21 19 16 19 19 28 14 30 15
1028 968 1013 989 1029 974 959 1007 969 993 996 1031 1013 1028 1027 970 1003 1040 997 1024 972 969 999 960 972 980 1007 964 981 1036 1033 979 1061 1050 1019 1015 963 990 1075 983 0 32 9 25 32 25 24 14 15 12 33 12 23 24 26 12 26 26 24 26 12 9 37 19
989 1025 1075 1003 989 941 1007 1045 967 973 1000 1037 1017 1048 948 1024 971 961 1089 1042 978 1085 939 989 1019 928 1035 958 992 1060 997 997 990 1015 964 983 1026 946 971 989 15 25 26 22 27 26 19 4 21 13 28 25 25 15 21 29 15 32 10 27 24 30 33 26
1018 1028 1045 965 995 1046 1006 993 990 969 1037 999 958 999 945 1018 1025 1071 982 1010 1015 989 1046 1019 982 954 966 1013 936 1029 932 979 1019 962 989 1013 983 1000 1061 1013 15 3 29 27 15 13 14 27 27 26 21 5 16 9 19 18 19 12 29 30 25 11 16 20
988 998 1004 1008 964 1022 964 999 1024 1002 1054 1028 1049 1008 941 1036 983 994 1076 1021 1006 972 1015 993 982 1056 1021 979 1052 976 1017 995 991 996 1003 1024 1015 978 1030 1038 25 21 12 23 2 26 19 18 22 26 16 33 4 20 15 14 13 19 17 35 30 26 9 14
994 1013 1000 1011 984 977 987 1023 1054 993 982 968 1011 1003 935 994 1059 995 1030 994 983 1011 1048 1009 950 1011 985 1037 963 995 943 1023 1010 955 1005 977 958 1017 935 1000 22 23 18 21 24 27 13 31 2 21 24 14 21 25 22 20 23 14 12 20 13 14 24 21
978 1017 1000 970 1044 964 1025 961 1011 981 1018 992 1005 1010 994 979 997 1027 993 1039 1047 1027 1039 1025 999 1001 1065 1011 979 959 1013 957 1020 977 1003 958 1007 1011 959 987 17 9 22 16 13 27 19 23 17 15 17 10 13 25 17 28 21 20 23 18 36 19 16 24
1032 1051 1035 998 986 975 961 1026 989 1027 980 1006 955 964 1022 958 1078 968 1036 1022 1024 1019 974 993 963 993 1039 989 1012 1037 1021 977 1022 986 1024 958 1013 974 978 1008 34 13 20 31 30 14 28 12 28 25 9 29 18 26 12 17 8 21 29 22 24 24 18 21
