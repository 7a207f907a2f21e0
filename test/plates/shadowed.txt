1033 1003 920 1064 1021 1025 1013 1113 1067 1089 981 969 928 984 806 1119 1011 1008 1064 975 1019 1058 888 1127 1012 1046 926 957 1124 963 972 1036 1105 826 1109 1021 1067 928 1024 1119 994 956 970 963 1059 1016 966 1059 922 897 1180 955 1120 995 985 1040 -4 940 986 973 1054 1143 916 938
1056 1039 1083 947 1045 998 883 1034 888 1041 969 987 1157 1113 1033 1030 945 1092 1047 939 880 1001 989 1064 927 937 1032 1008 1071 1083 936 829 1006 948 1019 804 994 1008 961 1039 1009 1018 1096 1096 1089 1029 1012 1043 1025 948 1030 1068 972 922 1044 947 -45 984 895 1026 964 1008 1085 1083
995 838 967 917 1067 1115 1052 1048 1042 1051 975 1067 979 918 1005 1118 988 873 1092 1019 1042 968 1037 1119 955 1052 1028 939 1015 1045 941 1087 921 1086 1047 1021 945 945 841 1000 993 1042 1076 1016 978 1074 1001 1000 917 1078 953 1142 939 967 1008 951 -42 919 942 985 1073 1050 1025 1061
844 957 962 927 1037 955 922 1066 955 984 893 1067 1005 1106 1161 1050 976 945 1120 987 1047 1019 759 1013 1013 1016 992 1019 929 1046 965 1014 1121 1018 928 1029 898 1014 1103 926 991 939 1014 1026 1015 982 865 937 970 1061 858 1080 948 881 1107 1027 -8 1021 1045 899 1094 941 1061 962
888 959 965 1011 882 930 1024 975 964 1033 907 1144 948 1028 990 1072 970 946 1019 1045 991 1147 1055 1099 1093 1075 988 1117 975 1011 1101 1068 924 980 938 1083 976 1003 953 965 1049 930 1005 966 975 910 1083 887 914 971 1006 947 885 967 930 953 151 855 998 1027 971 975 1076 985
878 973 1026 973 959 1012 965 1009 1046 956 889 1093 1027 945 900 1000 1014 1034 1025 969 971 893 948 966 1075 907 1131 1062 963 958 1015 1027 1050 878 975 1035 1063 1031 993 1021 963 1120 1063 1027 960 996 1026 1006 1114 1144 1068 919 1049 964 1000 1137 -58 905 956 1054 972 863 1027 1046
1087 1007 1078 959 1062 1084 981 974 1086 949 938 1004 1041 259 967 1037 939 921 1171 950 895 1023 949 1051 825 922 1073 1020 937 1105 1073 977 1080 1044 913 946 1013 925 890 965 1050 1009 929 827 1052 981 1054 990 962 1012 946 959 932 844 1069 1071 11 968 1157 1035 968 911 1116 1087
939 1045 931 974 1073 978 949 895 1038 983 119 328 153 163 223 179 200 1026 962 931 976 1069 998 1107 1004 934 1014 985 964 984 1064 1058 1023 1014 1044 1049 1027 951 1083 1081 1093 794 1039 1012 809 1085 864 965 1012 1076 981 955 875 982 1042 904 145 802 959 969 1004 1023 1077 957
890 917 975 937 976 986 999 1062 1028 113 151 162 164 249 255 218 295 139 1000 1080 998 955 944 1071 1057 1137 1139 1017 967 940 967 1133 989 955 988 1027 951 948 956 1096 999 1037 1040 864 1031 919 972 868 1056 1014 932 1087 941 1099 992 1164 -24 1036 913 909 957 982 919 1032
1114 1056 946 1143 884 1120 988 933 200 199 270 241 178 259 181 133 123 134 215 972 1053 902 1004 1028 1010 1028 800 905 946 1005 1087 1160 952 986 1060 963 1081 992 999 1044 1124 1013 949 1097 1037 942 892 993 960 950 1018 1053 1096 1013 926 910 -41 1041 876 952 904 968 963 973
1111 1058 971 924 1037 978 991 128 226 220 239 206 212 131 269 221 307 182 178 267 967 1036 992 988 847 1026 1004 901 1082 854 979 1162 1062 951 1055 1063 773 1005 1003 1108 1005 908 969 1144 996 1134 1064 946 1051 1017 1040 1018 945 1070 1007 980 49 967 998 990 904 1122 1016 984
885 1097 1033 1067 996 1057 963 202 295 338 206 117 222 225 138 141 359 210 165 234 901 887 952 1066 1073 1023 1129 903 921 1109 1058 998 1034 957 1142 968 1068 987 959 902 981 989 939 894 908 886 1094 978 950 1063 1020 1044 1073 990 861 1029 55 980 929 1044 1009 1115 904 910
1029 1033 972 1077 998 1081 986 218 235 132 261 156 254 135 54 204 91 330 72 121 1070 1047 950 1115 1114 929 980 1017 1046 993 1042 919 988 894 1006 1067 921 1070 912 813 939 985 1053 1050 915 942 1044 1008 922 910 1035 987 990 927 913 944 -19 1051 1014 997 736 913 1037 964
1030 853 928 1046 935 1224 238 288 367 189 239 147 313 154 148 229 174 248 142 173 203 999 943 956 1224 997 975 893 924 1072 1005 1125 956 978 1016 1065 943 1083 983 1004 966 1066 1154 990 869 883 1027 1037 1030 1042 984 1083 1048 959 966 1069 118 974 1058 993 910 969 976 873
1034 1031 1092 1072 921 1003 1119 225 210 198 271 195 211 210 166 94 95 267 324 202 1024 1037 969 1052 1065 952 888 1053 947 1024 949 1074 1130 917 1064 1009 974 925 985 841 1100 1030 1006 1098 1014 1035 1057 919 954 945 999 1024 1114 962 1001 973 118 1006 1075 1055 958 1110 1041 1069
958 1026 978 1039 976 1069 922 257 253 150 223 270 269 296 250 205 273 164 191 214 1056 1117 1093 1049 1059 1097 1027 1023 1056 1157 1077 1009 1085 945 1100 1010 983 1045 1022 1025 895 956 1078 943 861 1057 1075 1134 1084 991 997 906 967 903 963 905 11 1004 970 1052 986 966 973 928
1063 967 999 962 1082 1104 1022 158 108 250 281 246 149 58 306 198 284 276 227 242 1032 927 875 1065 1033 953 1109 821 981 956 915 982 976 1109 1030 1028 1059 981 1071 1095 1023 931 991 1001 1146 1014 1103 967 974 936 964 1103 1007 973 1019 1017 31 925 1071 1037 1107 955 989 904
1028 1081 849 1054 1015 1002 1026 1005 164 281 202 88 256 231 152 171 195 238 184 1025 1109 999 1023 992 1075 1064 1068 990 974 1063 1046 1001 1023 1030 1097 984 1035 938 937 986 883 1027 983 964 991 1098 916 996 1053 1016 864 1054 1029 995 961 1019 -20 1047 992 910 935 937 1018 1040
974 1001 931 1065 1129 869 967 983 908 160 223 314 232 283 314 162 202 149 877 1072 954 1003 986 1022 1064 982 976 1003 972 972 1034 1112 914 1009 996 1026 967 1058 1084 933 917 1022 968 892 1003 944 956 1034 909 1088 980 1007 995 938 965 854 114 950 1147 1016 1078 1025 1025 1006
1065 921 968 971 1001 1057 1017 954 885 933 252 235 201 282 125 338 141 1118 935 1045 998 890 973 959 974 1008 1014 1074 1105 913 990 1108 1103 990 1050 945 1031 912 928 980 931 958 981 993 991 958 1112 1093 1058 893 965 1018 975 1025 951 1017 -67 1062 1037 986 890 923 1084 989
1001 967 965 1104 1026 975 1083 899 1080 1051 964 1121 893 288 988 949 913 1004 889 1066 1096 1104 1053 975 958 914 1035 978 1069 911 999 922 989 997 1071 1073 1093 930 1039 1045 930 967 1050 911 1107 915 1014 881 1044 986 868 1067 969 1054 1085 1055 76 968 1003 1040 1024 960 1124 891
907 870 1057 944 968 981 1124 905 1037 1028 1087 1059 1000 1002 1051 996 898 966 1009 995 1048 1040 902 923 1111 905 982 954 1073 930 958 966 980 1162 923 981 1002 1052 1065 1091 951 961 971 1083 933 1111 1067 989 1019 934 1058 1000 988 906 1039 993 48 1085 1043 908 1014 1082 1050 867
935 953 989 1086 930 1093 1099 927 1098 1108 1132 1024 999 1039 1035 1060 981 975 1058 1015 952 975 1014 1035 1078 1161 981 987 1027 939 945 941 1057 1062 910 1124 961 1031 980 1028 1087 1023 1093 951 987 1021 1043 1112 955 926 953 959 969 1011 959 1083 79 969 922 989 1062 921 983 1014
1040 975 924 899 1103 979 925 983 973 977 1027 988 1154 918 1034 1035 1008 985 1035 932 1037 915 1007 949 968 963 980 990 1098 920 996 1011 989 967 997 950 1019 838 1108 980 923 1040 1038 1044 939 993 1052 975 970 857 1024 868 1038 905 1020 1001 84 1080 1087 971 941 1099 1079 1001
1008 1059 949 1029 1075 1121 950 1029 886 911 933 980 1058 985 970 1041 1044 1033 1001 913 1031 976 1071 1072 1050 1153 1015 996 900 1049 988 972 941 1083 1104 970 439 979 1029 1059 1057 1022 913 941 979 977 1004 1180 926 1033 1072 942 1032 976 935 953 -48 997 1026 976 998 1037 1104 1127
1009 1058 978 985 1114 986 1017 1037 1055 1053 927 965 1062 973 1004 932 961 1080 871 973 965 1050 931 958 896 1079 1016 1053 1005 1005 1142 869 1060 668 630 531 613 646 637 523 1032 852 852 1077 1002 925 985 954 1098 928 1031 943 1117 1040 998 1035 47 958 1002 939 1063 1160 863 1082
990 917 974 1032 999 967 1032 938 979 1116 1070 910 1050 1004 904 1007 1002 968 1127 992 925 945 946 980 974 1060 1043 948 948 1060 942 592 502 474 511 519 479 600 460 488 519 603 1000 1024 911 1091 960 839 979 885 967 993 1064 937 977 934 -69 879 993 1061 940 895 1128 1055
969 925 990 1021 1008 1136 977 1108 976 1086 996 998 912 951 995 1011 901 999 1058 999 1054 1049 1135 1045 1045 872 1019 1070 1103 937 520 540 569 534 598 570 516 591 678 603 543 444 564 947 929 932 978 981 953 956 1032 933 1197 1092 977 885 124 1042 949 1129 971 997 945 940
930 960 789 1004 908 991 1034 990 981 1050 978 930 892 998 961 1014 968 975 1061 1004 911 936 931 978 1108 1005 985 987 1029 1040 514 574 443 550 529 594 481 671 476 472 520 606 518 985 1071 1019 1050 1050 1043 1037 1005 1151 1052 1056 1038 962 -66 993 904 1117 902 1030 969 1207
1039 1021 1090 1070 920 1013 885 978 1025 1080 1022 1015 904 1067 995 904 994 1059 897 1041 1001 1038 864 985 1025 1064 1048 928 1039 468 500 471 450 435 470 517 462 499 463 568 644 387 539 579 1006 953 823 1046 1010 876 1128 928 882 1008 980 1060 101 947 978 1105 976 1086 1008 969
1102 893 856 996 986 986 1035 1068 870 1037 1067 997 936 970 989 1024 958 969 922 1111 948 1096 924 1020 1021 986 953 962 951 665 626 571 557 505 556 446 563 546 602 603 591 717 465 464 907 912 976 1006 1181 999 939 1195 1042 1076 1023 911 24 1058 1113 961 919 1042 1025 983
980 939 1004 976 928 1021 1020 994 935 1011 995 983 1032 951 910 996 940 872 1002 1026 1073 880 1022 1044 934 1001 1016 880 1116 537 448 589 661 454 584 467 443 550 565 553 525 572 459 674 993 1030 930 1001 827 1034 993 1052 993 1049 1072 1034 163 904 951 1041 1151 1071 949 962
805 1109 853 1011 978 1000 928 1066 949 1015 916 1088 1087 961 882 924 964 1036 895 1024 980 874 1083 937 973 937 1061 961 599 529 551 572 534 560 543 495 554 468 496 471 543 477 573 529 446 1019 1093 1056 972 1099 1038 904 1034 1002 948 1090 -5 987 942 902 894 946 979 1100
1069 1045 1094 1089 976 1079 1014 1076 1005 1001 1063 957 1030 888 1068 966 1148 1097 947 944 1042 1050 1106 946 1023 994 1016 950 1175 552 466 461 581 577 539 670 675 563 582 520 396 487 641 526 996 1081 1095 925 1016 990 971 1037 991 878 993 1000 48 1062 960 948 1020 1062 1038 921
977 1147 1057 1042 1094 919 955 1067 946 1037 1015 1007 946 1039 1010 981 968 1069 987 994 949 974 1058 1037 976 991 928 1021 1042 562 513 498 584 540 560 727 580 574 613 460 566 625 617 524 1054 974 901 995 1078 1051 949 1072 960 1016 973 1012 69 959 988 834 1035 1097 1081 941
988 931 1017 1011 950 1131 1084 949 982 907 968 1052 1183 1025 965 915 961 936 874 981 1058 874 996 1002 950 1039 990 924 876 429 567 590 544 549 615 595 565 572 547 646 578 531 617 521 1025 1085 856 1024 847 914 889 1013 1185 1047 990 1020 25 964 908 1033 1052 888 1126 1119
1115 935 894 985 966 952 1018 1010 964 1035 1045 1074 936 1002 1128 981 989 935 991 1054 870 994 955 922 1040 1087 748 912 1084 980 467 481 566 665 620 545 513 536 407 628 454 619 596 989 970 1088 1043 929 1051 923 1049 914 989 939 1019 976 62 1057 1067 901 978 923 1035 948
959 913 1055 961 916 917 964 1118 994 885 1069 1063 876 1123 975 1118 910 899 1115 1036 1068 949 976 962 900 1072 1017 924 969 984 530 538 646 584 522 505 661 706 578 553 547 623 539 1064 1120 960 1034 1108 1156 1000 916 946 931 1062 1066 990 102 1000 995 1072 1108 1041 991 980
957 1086 964 901 964 928 1008 943 946 1101 1045 944 1001 1067 1007 953 1035 866 1065 997 991 888 1007 917 1084 927 1038 966 949 839 972 459 616 493 467 565 568 516 561 595 548 546 1014 949 1039 988 1013 879 899 1054 964 1036 996 960 940 899 74 1129 997 1119 957 980 900 964
923 1049 955 937 964 1064 883 1121 1079 1022 929 1041 1112 1082 979 1040 1065 977 1022 1045 1003 919 1093 978 1008 1094 1089 1007 1015 976 953 928 985 560 494 601 659 652 517 497 949 1012 888 946 999 991 997 909 989 1028 981 1012 984 981 990 1054 47 1086 1024 1015 1112 1041 916 963
1049 994 1091 1035 888 1146 937 955 1042 1057 864 1059 1086 1032 959 1071 931 906 989 1086 867 1005 1042 1009 1058 1025 1003 988 977 903 1035 940 1104 958 1083 1048 507 1069 884 1052 1017 900 993 1062 973 927 1024 951 940 1004 848 1048 1095 977 1115 1003 48 935 984 927 1013 1056 995 912
1080 1124 997 1026 974 1010 1015 1025 1061 920 992 946 913 1006 828 1036 886 1043 1092 1050 961 947 1065 1092 907 973 1005 1006 1031 1011 832 1000 952 1022 1071 989 995 1026 929 1022 933 1080 968 979 963 957 1111 987 1027 1021 998 1040 846 1065 1060 914 87 971 900 1013 922 1193 913 1040
1046 1069 935 1011 904 1060 1080 942 999 889 990 887 982 874 994 951 1107 957 1014 986 1124 931 1090 968 1049 938 973 1069 956 1088 967 938 956 912 999 993 1097 938 931 1105 959 937 919 1013 907 949 1022 944 996 979 982 962 988 1000 991 927 48 841 1074 928 972 1050 1119 1036
908 977 1056 1028 970 909 981 915 1011 1072 969 1128 1106 1030 1014 1129 998 1087 1098 981 1130 1068 1031 949 1130 960 947 993 856 1103 1045 999 935 999 951 772 864 1060 919 1117 1027 941 1043 988 1031 1118 1018 1050 1112 954 882 929 1017 1112 1019 1031 42 1002 942 1121 1081 894 1024 1058
1019 1008 968 1098 1101 972 1041 1110 980 1075 881 896 1137 1164 980 1016 1073 1108 1029 1019 1062 883 1034 995 976 977 1000 898 1022 1141 876 983 971 939 971 989 882 1006 1017 942 1062 1037 1039 955 968 1012 1018 994 1010 1158 1002 996 1042 893 967 994 98 1026 903 1012 1012 1125 1035 991
1181 1151 1021 967 1056 1091 988 935 1096 974 953 923 985 1030 978 1114 932 1094 1019 922 1017 968 1028 958 878 1026 890 1037 1156 948 1019 955 959 1030 986 925 981 1000 930 1033 999 1037 910 962 963 1098 1102 1025 896 992 1053 965 923 1070 936 979 118 845 920 1125 1021 1003 955 1010
1107 1017 986 1058 966 946 1011 926 998 980 963 803 1032 877 962 1054 986 985 1043 923 984 962 950 1111 987 955 922 954 1045 1059 911 989 898 1074 1070 1097 932 1013 1035 1004 1032 983 927 1000 1049 899 946 961 1018 909 1039 1037 1079 925 943 1014 -6 1035 1131 1182 967 1081 1034 981
874 1065 1051 1111 871 809 975 1042 1032 1019 902 1027 990 1000 1094 916 960 920 1010 998 1014 1119 875 1006 980 1074 1001 969 1114 1001 892 982 999 1008 989 1021 1003 1063 1037 971 1038 984 916 989 1043 964 1013 1054 997 930 1110 837 935 943 991 893 36 967 933 977 1073 958 958 956
