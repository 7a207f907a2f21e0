978 995 1014 1019 988 1034 1024 991 3007 1051 1021 991 990 1031 1013 1005 977 992 1006 1057 960 1005 971 957 1074 960 1040 1034 1016 1002 999 1017 1013 1019 1021 949 960 1000 999 958 1031 1016 1010 1034 1021 997 982 1037
985 977 971 1023 1009 996 1031 974 3027 984 996 994 1008 1045 982 1034 1040 996 980 964 999 1092 995 1005 971 1015 1009 1032 1068 1033 974 997 960 987 956 1037 931 1020 1005 952 1026 1042 1057 993 1025 1007 1047 1001
1036 968 980 966 995 961 1006 982 2956 1008 1037 1017 1012 993 995 950 1063 947 972 968 966 1005 977 983 1012 962 965 1015 985 942 1020 954 1000 1001 1010 1009 987 999 948 1009 940 1023 977 1028 998 1017 986 992
1016 1021 988 913 1005 1023 1041 992 3034 886 987 980 1066 992 1083 1001 986 982 974 1004 1005 968 1057 1034 990 1017 995 984 973 979 1057 1054 996 990 1037 973 1024 951 1013 1024 1027 1051 1039 987 956 925 966 996
982 1091 1015 1014 1004 994 1012 1037 3003 1031 1046 1007 1023 1012 1039 1029 1008 1039 1040 1008 962 1058 1009 1025 1008 992 964 1002 995 1019 992 1000 1026 1002 982 1017 992 968 967 973 982 929 955 982 988 996 1020 967
1051 1013 923 999 969 1018 1058 956 3004 966 953 1022 1028 979 988 961 979 993 995 1024 1007 999 1004 1021 1019 957 995 1014 976 954 968 961 994 996 1018 939 1015 1027 1086 991 1025 944 1036 1054 1009 981 1049 970
1058 966 1016 1011 1007 982 968 1046 3015 972 958 1025 1044 999 987 1019 1017 1040 996 978 998 957 965 983 995 1003 955 989 1065 945 989 985 1021 975 1074 983 1009 1006 1045 1014 956 1002 981 1038 1018 1012 998 977
1035 1030 1074 992 1037 966 1018 1001 2966 981 1004 993 991 991 1000 986 946 1005 1056 995 1005 974 975 970 957 1001 971 1010 1004 955 1071 989 1005 985 963 999 1017 933 1002 1004 1059 937 977 1036 977 1021 968 963
3024 2982 2965 3001 3038 2997 3072 2959 3053 3010 3028 3024 2991 2991 2957 2977 2977 3032 2986 3011 2998 3075 2974 2970 3021 2943 3001 2968 2973 2993 3066 3028 3027 3015 3016 2978 3006 2997 3020 3028 2963 2958 3047 2965 3039 3090 3034 3010
996 1006 1029 1096 1029 995 1052 1000 3042 1009 1007 1025 996 979 998 1003 988 1024 1011 1009 989 1007 1022 990 992 1008 1008 981 1027 1014 1060 963 959 1009 1061 1030 1001 976 1010 984 974 1003 978 990 977 993 1015 1002
1008 967 954 996 999 1020 956 1029 2996 965 981 985 1043 986 1010 971 956 976 948 989 992 1055 984 1035 1020 1025 1006 995 1015 1037 974 960 980 954 985 989 975 993 1038 1001 1035 994 1003 956 1039 1009 1046 997
980 1066 964 936 1024 966 962 1008 2974 1056 1066 1068 982 1029 979 983 992 993 1010 989 1044 955 1012 949 1016 1038 1048 1020 1005 979 987 1005 976 957 1041 1016 1014 986 1021 986 1013 1001 1001 979 1022 974 1051 1029
992 1015 1027 1001 964 1009 989 994 3066 1001 955 1023 1034 974 999 978 1009 1037 1084 993 1005 1045 993 1029 980 1102 974 1024 1053 1032 1051 1030 1001 1023 1029 1008 1029 992 974 1045 1007 1053 1061 987 1053 1014 1014 945
987 993 981 963 946 1005 1013 1028 2954 950 1066 996 997 1033 965 995 1027 1014 1028 987 1048 954 930 994 1004 999 934 958 989 1028 1038 1053 961 984 945 961 960 996 973 1009 1045 991 986 1000 994 993 979 1004
983 1014 1005 1033 1018 1016 997 986 3019 973 1013 1053 978 1021 1020 1000 1034 986 961 1017 1015 1010 1029 966 974 1057 991 1033 1013 940 983 1088 1006 1024 960 996 966 991 1004 976 956 1019 1019 985 978 1028 996 1038
1021 992 1032 942 971 1002 1029 1027 3017 974 998 1059 1022 1034 1004 962 989 1041 976 1040 1016 945 1002 984 994 1047 956 950 990 1004 1009 1004 973 993 1067 1016 1027 1012 1007 953 1016 1079 944 1019 960 1021 1011 997
961 983 1042 991 999 1017 982 994 2953 1064 1009 1020 982 967 1024 985 1002 967 1071 997 1011 1029 965 1006 959 974 1027 1037 1014 971 997 1024 987 990 1006 1026 980 952 983 995 993 1009 1035 999 1012 980 997 1017
963 1031 974 991 1017 1018 1002 980 3060 997 1001 1002 1004 992 982 967 964 1022 1052 1006 1005 993 988 1059 1006 1017 1032 910 1021 998 1003 1003 1021 1019 1051 987 1013 1029 982 994 1019 1007 997 1008 1084 986 967 1006
943 980 940 1038 1025 993 930 963 2967 1092 953 1000 1026 1018 988 982 1031 994 950 978 981 1045 994 946 988 1026 970 983 960 1007 1001 982 1004 1016 979 998 1019 991 949 1017 997 1013 1006 1049 955 1062 1015 1022
971 1001 996 1014 947 998 938 1067 2978 979 983 1019 1030 1020 945 988 1007 1004 1025 984 990 936 996 1019 1005 974 999 1000 970 983 1005 1020 1061 970 990 1026 985 1025 940 1054 1030 1003 959 987 975 1044 984 1008
1018 989 979 930 1026 1046 1005 971 3015 991 913 990 936 990 963 1026 950 1004 995 950 1001 978 968 954 1000 980 995 998 1045 992 1001 1043 985 1037 1014 939 1046 995 963 991 1005 1007 1065 945 1010 982 985 985
975 1050 1005 998 1009 951 994 983 2969 1042 1006 1019 981 1003 999 1018 1003 1014 976 1015 1014 1021 1000 1015 1001 1010 999 984 983 1003 965 922 996 987 1006 1018 1010 991 1004 946 1017 971 974 1015 979 970 991 967
1024 964 996 1033 1008 1070 1031 1009 2961 1019 1038 1029 1017 1019 995 1011 1011 1000 1040 974 1052 1028 1048 1061 1004 998 1019 1038 1024 916 1036 976 1011 1039 1033 1053 1001 969 971 1059 988 1005 984 971 1046 1042 1005 1020
976 996 983 1030 1038 982 946 1025 3063 969 1056 1009 1008 951 993 954 1019 1071 1007 986 1037 1198 1357 1357 1136 1032 971 971 1006 996 994 1015 1049 971 1021 1029 983 959 961 1004 1003 1011 1021 1031 1041 1051 999 1005
972 963 999 966 1041 976 1051 977 2995 1033 1012 1043 973 1023 987 1015 957 973 992 1031 1089 1399 1681 1635 1343 1042 946 957 965 985 1008 1027 984 1019 997 1020 1032 1024 948 1022 989 928 1013 992 961 940 1015 1009
1020 1003 1061 979 1002 1002 1050 1039 2982 1037 979 1026 950 944 1030 1013 987 946 983 1000 1157 1470 1727 1673 1265 1043 968 1036 1035 993 976 970 998 1069 1029 1015 1037 981 983 1014 963 1038 982 960 1029 991 991 1043
1045 979 1037 954 1045 1006 1001 1048 3013 944 1011 1028 1033 1050 989 961 951 984 982 1016 1125 1232 1385 1379 1171 1058 1048 1016 1010 977 1012 1032 989 1052 1000 1025 948 1035 996 985 1007 1008 978 960 1013 1022 1006 992
993 941 984 977 995 929 959 984 2941 957 1046 992 984 1001 967 1003 984 967 1001 1024 1019 1024 1119 1079 1029 1015 1015 1026 988 1077 1030 1023 1055 1036 1050 1038 988 1027 1036 1026 1042 1021 975 995 971 960 1064 1028
1040 960 1026 987 1023 1024 1041 976 3041 1033 1013 967 962 949 950 1026 950 976 1010 986 1018 1048 1000 1035 1040 1001 1033 1000 1007 1030 994 996 1019 1034 968 1037 1008 1008 1045 972 973 966 1006 1017 955 1016 964 1009
1068 1037 1002 1031 1026 928 977 1026 3020 969 1016 1015 999 1002 1062 1026 1030 949 990 1028 1010 997 974 1013 998 952 1082 997 945 956 982 988 975 999 1048 969 1037 1027 966 957 1025 1033 1026 1021 981 1023 968 1021
1030 1025 1044 1022 1035 1008 1055 1001 3049 982 966 1010 1000 987 978 1029 1016 1031 990 1014 971 982 1028 1028 1006 1041 979 1046 998 999 973 1046 972 1046 1047 945 1000 967 987 1002 993 1024 1016 947 963 961 959 1019
997 1004 936 991 932 1001 982 1016 3018 1028 994 1014 970 1072 1006 968 1004 1037 978 1038 992 1043 1003 974 1007 1040 941 971 1014 968 944 1002 986 993 988 1011 974 952 993 992 995 1003 978 952 1015 1048 1017 1005
1020 990 956 941 1004 965 971 1014 3031 1046 947 993 977 1003 999 1016 993 963 935 1057 980 1022 1004 1025 1000 1038 969 1017 1015 975 970 976 1040 986 1027 987 1008 1020 1007 986 985 1059 1046 1019 982 1014 1059 979
1004 1016 988 996 1027 991 996 1010 2960 1003 1034 1035 942 995 1056 969 973 1011 979 975 977 1007 1009 1012 954 948 1025 997 1004 1013 1046 1036 983 1025 1016 1046 1028 1073 1072 1011 971 1018 977 1000 1033 981 938 982
968 949 1020 1018 1009 1037 995 1067 3008 1030 977 1016 991 964 1008 972 1031 949 939 1043 1020 990 939 980 1008 1063 981 1055 945 1053 1022 978 1044 1003 976 989 1029 985 979 997 996 961 1046 1059 997 1017 994 967
1011 969 953 983 1013 987 1028 1023 3032 1046 984 1025 1022 1013 984 1019 1006 1025 997 984 954 999 1058 1008 1001 976 1011 1004 1007 993 967 974 981 971 966 1012 1007 1001 1015 1049 966 1023 935 1052 1016 1069 1058 1006
1021 1016 938 1032 1025 1028 1009 965 2979 883 1008 977 982 1035 1000 911 1032 955 962 968 1039 959 1011 1020 932 1045 977 1053 986 1048 1066 931 962 982 1031 1062 1043 1112 1144 1042 1002 1008 1043 978 1021 976 962 1005
1005 1003 975 983 1029 955 980 964 3002 1042 988 979 988 1003 984 970 1010 1049 1007 979 1042 1002 1013 996 1014 959 999 995 993 1006 1089 970 990 959 1005 1007 1151 1287 1353 1223 1133 1046 1013 1035 992 949 955 1017
1011 982 969 1027 986 962 1023 1005 2960 1050 981 983 976 989 1048 990 1023 978 1038 1041 1026 1056 1007 937 959 980 1025 1005 1008 1008 989 998 982 1001 1025 1090 1227 1436 1525 1319 1040 1046 1029 1014 1001 1022 1030 1042
951 1078 978 1045 964 1041 1084 1033 3001 1052 997 1005 984 996 1004 978 1037 1012 961 977 998 990 1047 968 1000 997 995 1021 1019 983 983 1013 998 984 951 1039 1120 1354 1387 1251 1069 954 1002 1010 997 1003 1046 936
968 979 975 984 958 989 1015 978 3021 1027 1026 1008 938 996 921 951 1020 911 1021 981 1021 1044 998 968 1020 959 1001 998 1035 945 1006 1060 995 1061 1031 959 1069 1139 1132 1088 970 1059 1016 990 1027 1048 996 998
1019 995 1057 1034 1007 987 933 965 3069 998 1039 937 960 1030 1036 954 950 965 1003 929 1054 964 1011 1026 997 1000 987 1063 1036 994 985 998 929 983 984 1045 1024 992 983 1039 1018 1027 1001 1011 1002 1060 1000 968
1029 1025 990 1043 1019 977 972 1052 3030 962 963 1062 1087 1037 998 989 1027 1049 1013 994 954 958 964 937 1014 986 1058 1034 1001 1065 1030 992 1002 978 984 999 989 990 997 1005 1044 994 988 1019 1008 964 992 996
977 1027 1011 982 1037 1012 1002 1009 3028 1023 978 1011 997 990 990 1036 1003 1082 982 1030 1036 988 1004 1036 1060 997 995 1011 1024 988 1029 1016 1003 970 1024 930 969 942 989 993 989 978 1024 937 952 1010 1039 1012
962 940 1019 1009 1003 957 920 1026 3058 1028 1018 1015 994 991 1003 973 1012 959 998 1056 1049 973 1028 1019 1031 1014 992 1038 1035 961 1003 990 967 1003 990 935 1063 1003 996 1007 971 973 1055 986 946 1011 1029 976
981 1042 1030 960 986 987 994 958 2994 965 1024 1006 985 990 985 1029 1016 1020 934 1022 997 986 955 1036 1050 1000 995 976 1027 1002 978 1041 1017 1009 998 991 975 983 983 1028 970 1047 1035 979 976 944 1028 1022
1052 1009 1013 989 961 1021 990 998 2976 1016 947 960 1035 1019 970 1007 1012 1032 1035 1032 982 1062 1001 1022 1019 1047 1034 946 955 996 976 1031 1049 1042 968 1016 1030 1023 1030 1086 1026 1013 1019 1010 988 1000 971 968
1003 971 981 978 964 913 1021 1043 3007 977 1036 1012 957 997 1002 972 1017 953 1001 1023 940 1018 1028 972 964 993 1000 993 990 963 943 976 1029 1024 1023 993 981 983 1005 955 1011 1013 980 1028 1022 928 987 996
