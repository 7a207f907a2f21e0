0.8 0.811 0.821 0.831 0.841 0.849 0.858 0.866 0.873 0.88 0.886 0.892 0.897 0.901 0.906 0.909 0.912 0.915 0.917 0.919 0.92 0.92 0.92 0.92 0.919 0.917 0.915 0.912 0.909 0.906 0.901 0.897 0.892 0.886 0.88 0.873 0.866 0.858 0.849 0.841 0.831 0.821 0.811 0.8
0.809 0.82 0.83 0.84 0.849 0.858 0.867 0.874 0.882 0.888 0.895 0.9 0.906 0.91 0.915 0.918 0.921 0.924 0.926 0.928 0.929 0.929 0.929 0.929 0.928 0.926 0.924 0.921 0.918 0.915 0.91 0.906 0.9 0.895 0.888 0.882 0.874 0.867 0.858 0.849 0.84 0.83 0.82 0.809
0.817 0.828 0.839 0.848 0.858 0.867 0.875 0.883 0.89 0.897 0.903 0.909 0.914 0.919 0.923 0.926 0.93 0.932 0.934 0.936 0.937 0.937 0.937 0.937 0.936 0.934 0.932 0.93 0.926 0.923 0.919 0.914 0.909 0.903 0.897 0.89 0.883 0.875 0.867 0.858 0.848 0.839 0.828 0.817
0.825 0.836 0.846 0.856 0.866 0.874 0.883 0.891 0.898 0.905 0.911 0.917 0.922 0.926 0.931 0.934 0.937 0.94 0.942 0.944 0.945 0.945 0.945 0.945 0.944 0.942 0.94 0.937 0.934 0.931 0.926 0.922 0.917 0.911 0.905 0.898 0.891 0.883 0.874 0.866 0.856 0.846 0.836 0.825
0.832 0.843 0.854 0.864 0.873 0.882 0.89 0.898 0.905 0.912 0.918 0.924 0.929 0.934 0.938 0.942 0.945 0.947 0.949 0.951 0.952 0.953 0.953 0.952 0.951 0.949 0.947 0.945 0.942 0.938 0.934 0.929 0.924 0.918 0.912 0.905 0.898 0.89 0.882 0.873 0.864 0.854 0.843 0.832
0.839 0.85 0.86 0.87 0.88 0.888 0.897 0.905 0.912 0.919 0.925 0.931 0.936 0.941 0.945 0.948 0.951 0.954 0.956 0.958 0.959 0.959 0.959 0.959 0.958 0.956 0.954 0.951 0.948 0.945 0.941 0.936 0.931 0.925 0.919 0.912 0.905 0.897 0.888 0.88 0.87 0.86 0.85 0.839
0.845 0.856 0.867 0.877 0.886 0.895 0.903 0.911 0.918 0.925 0.931 0.937 0.942 0.947 0.951 0.955 0.958 0.96 0.962 0.964 0.965 0.966 0.966 0.965 0.964 0.962 0.96 0.958 0.955 0.951 0.947 0.942 0.937 0.931 0.925 0.918 0.911 0.903 0.895 0.886 0.877 0.867 0.856 0.845
0.851 0.862 0.872 0.882 0.892 0.9 0.909 0.917 0.924 0.931 0.937 0.943 0.948 0.953 0.957 0.96 0.963 0.966 0.968 0.97 0.971 0.971 0.971 0.971 0.97 0.968 0.966 0.963 0.96 0.957 0.953 0.948 0.943 0.937 0.931 0.924 0.917 0.909 0.9 0.892 0.882 0.872 0.862 0.851
0.856 0.867 0.878 0.887 0.897 0.906 0.914 0.922 0.929 0.936 0.942 0.948 0.953 0.958 0.962 0.966 0.969 0.971 0.973 0.975 0.976 0.976 0.976 0.976 0.975 0.973 0.971 0.969 0.966 0.962 0.958 0.953 0.948 0.942 0.936 0.929 0.922 0.914 0.906 0.897 0.887 0.878 0.867 0.856
0.861 0.872 0.882 0.892 0.901 0.91 0.919 0.926 0.934 0.941 0.947 0.953 0.958 0.962 0.967 0.97 0.973 0.976 0.978 0.98 0.981 0.981 0.981 0.981 0.98 0.978 0.976 0.973 0.97 0.967 0.962 0.958 0.953 0.947 0.941 0.934 0.926 0.919 0.91 0.901 0.892 0.882 0.872 0.861
0.865 0.876 0.886 0.896 0.906 0.915 0.923 0.931 0.938 0.945 0.951 0.957 0.962 0.967 0.971 0.974 0.977 0.98 0.982 0.984 0.985 0.985 0.985 0.985 0.984 0.982 0.98 0.977 0.974 0.971 0.967 0.962 0.957 0.951 0.945 0.938 0.931 0.923 0.915 0.906 0.896 0.886 0.876 0.865
0.869 0.88 0.89 0.9 0.909 0.918 0.926 0.934 0.942 0.948 0.955 0.96 0.966 0.97 0.974 0.978 0.981 0.984 0.986 0.987 0.988 0.989 0.989 0.988 0.987 0.986 0.984 0.981 0.978 0.974 0.97 0.966 0.96 0.955 0.948 0.942 0.934 0.926 0.918 0.909 0.9 0.89 0.88 0.869
0.872 0.883 0.893 0.903 0.912 0.921 0.93 0.937 0.945 0.951 0.958 0.963 0.969 0.973 0.977 0.981 0.984 0.987 0.989 0.991 0.992 0.992 0.992 0.992 0.991 0.989 0.987 0.984 0.981 0.977 0.973 0.969 0.963 0.958 0.951 0.945 0.937 0.93 0.921 0.912 0.903 0.893 0.883 0.872
0.874 0.885 0.896 0.906 0.915 0.924 0.932 0.94 0.947 0.954 0.96 0.966 0.971 0.976 0.98 0.984 0.987 0.989 0.992 0.993 0.994 0.995 0.995 0.994 0.993 0.992 0.989 0.987 0.984 0.98 0.976 0.971 0.966 0.96 0.954 0.947 0.94 0.932 0.924 0.915 0.906 0.896 0.885 0.874
0.877 0.887 0.898 0.908 0.917 0.926 0.934 0.942 0.949 0.956 0.962 0.968 0.973 0.978 0.982 0.986 0.989 0.992 0.994 0.995 0.996 0.997 0.997 0.996 0.995 0.994 0.992 0.989 0.986 0.982 0.978 0.973 0.968 0.962 0.956 0.949 0.942 0.934 0.926 0.917 0.908 0.898 0.887 0.877
0.878 0.889 0.899 0.909 0.919 0.928 0.936 0.944 0.951 0.958 0.964 0.97 0.975 0.98 0.984 0.987 0.991 0.993 0.995 0.997 0.998 0.998 0.998 0.998 0.997 0.995 0.993 0.991 0.987 0.984 0.98 0.975 0.97 0.964 0.958 0.951 0.944 0.936 0.928 0.919 0.909 0.899 0.889 0.878
0.879 0.89 0.9 0.91 0.92 0.929 0.937 0.945 0.952 0.959 0.965 0.971 0.976 0.981 0.985 0.988 0.992 0.994 0.996 0.998 0.999 0.999 0.999 0.999 0.998 0.996 0.994 0.992 0.988 0.985 0.981 0.976 0.971 0.965 0.959 0.952 0.945 0.937 0.929 0.92 0.91 0.9 0.89 0.879
0.88 0.891 0.901 0.911 0.92 0.929 0.937 0.945 0.953 0.959 0.966 0.971 0.976 0.981 0.985 0.989 0.992 0.995 0.997 0.998 0.999 1.0 1.0 0.999 0.998 0.997 0.995 0.992 0.989 0.985 0.981 0.976 0.971 0.966 0.959 0.953 0.945 0.937 0.929 0.92 0.911 0.901 0.891 0.88
0.88 0.891 0.901 0.911 0.92 0.929 0.937 0.945 0.953 0.959 0.966 0.971 0.976 0.981 0.985 0.989 0.992 0.995 0.997 0.998 0.999 1.0 1.0 0.999 0.998 0.997 0.995 0.992 0.989 0.985 0.981 0.976 0.971 0.966 0.959 0.953 0.945 0.937 0.929 0.92 0.911 0.901 0.891 0.88
0.879 0.89 0.9 0.91 0.92 0.929 0.937 0.945 0.952 0.959 0.965 0.971 0.976 0.981 0.985 0.988 0.992 0.994 0.996 0.998 0.999 0.999 0.999 0.999 0.998 0.996 0.994 0.992 0.988 0.985 0.981 0.976 0.971 0.965 0.959 0.952 0.945 0.937 0.929 0.92 0.91 0.9 0.89 0.879
0.878 0.889 0.899 0.909 0.919 0.928 0.936 0.944 0.951 0.958 0.964 0.97 0.975 0.98 0.984 0.987 0.991 0.993 0.995 0.997 0.998 0.998 0.998 0.998 0.997 0.995 0.993 0.991 0.987 0.984 0.98 0.975 0.97 0.964 0.958 0.951 0.944 0.936 0.928 0.919 0.909 0.899 0.889 0.878
0.877 0.887 0.898 0.908 0.917 0.926 0.934 0.942 0.949 0.956 0.962 0.968 0.973 0.978 0.982 0.986 0.989 0.992 0.994 0.995 0.996 0.997 0.997 0.996 0.995 0.994 0.992 0.989 0.986 0.982 0.978 0.973 0.968 0.962 0.956 0.949 0.942 0.934 0.926 0.917 0.908 0.898 0.887 0.877
0.874 0.885 0.896 0.906 0.915 0.924 0.932 0.94 0.947 0.954 0.96 0.966 0.971 0.976 0.98 0.984 0.987 0.989 0.992 0.993 0.994 0.995 0.995 0.994 0.993 0.992 0.989 0.987 0.984 0.98 0.976 0.971 0.966 0.96 0.954 0.947 0.94 0.932 0.924 0.915 0.906 0.896 0.885 0.874
0.872 0.883 0.893 0.903 0.912 0.921 0.93 0.937 0.945 0.951 0.958 0.963 0.969 0.973 0.977 0.981 0.984 0.987 0.989 0.991 0.992 0.992 0.992 0.992 0.991 0.989 0.987 0.984 0.981 0.977 0.973 0.969 0.963 0.958 0.951 0.945 0.937 0.93 0.921 0.912 0.903 0.893 0.883 0.872
0.869 0.88 0.89 0.9 0.909 0.918 0.926 0.934 0.942 0.948 0.955 0.96 0.966 0.97 0.974 0.978 0.981 0.984 0.986 0.987 0.988 0.989 0.989 0.988 0.987 0.986 0.984 0.981 0.978 0.974 0.97 0.966 0.96 0.955 0.948 0.942 0.934 0.926 0.918 0.909 0.9 0.89 0.88 0.869
0.865 0.876 0.886 0.896 0.906 0.915 0.923 0.931 0.938 0.945 0.951 0.957 0.962 0.967 0.971 0.974 0.977 0.98 0.982 0.984 0.985 0.985 0.985 0.985 0.984 0.982 0.98 0.977 0.974 0.971 0.967 0.962 0.957 0.951 0.945 0.938 0.931 0.923 0.915 0.906 0.896 0.886 0.876 0.865
0.861 0.872 0.882 0.892 0.901 0.91 0.919 0.926 0.934 0.941 0.947 0.953 0.958 0.962 0.967 0.97 0.973 0.976 0.978 0.98 0.981 0.981 0.981 0.981 0.98 0.978 0.976 0.973 0.97 0.967 0.962 0.958 0.953 0.947 0.941 0.934 0.926 0.919 0.91 0.901 0.892 0.882 0.872 0.861
0.856 0.867 0.878 0.887 0.897 0.906 0.914 0.922 0.929 0.936 0.942 0.948 0.953 0.958 0.962 0.966 0.969 0.971 0.973 0.975 0.976 0.976 0.976 0.976 0.975 0.973 0.971 0.969 0.966 0.962 0.958 0.953 0.948 0.942 0.936 0.929 0.922 0.914 0.906 0.897 0.887 0.878 0.867 0.856
0.851 0.862 0.872 0.882 0.892 0.9 0.909 0.917 0.924 0.931 0.937 0.943 0.948 0.953 0.957 0.96 0.963 0.966 0.968 0.97 0.971 0.971 0.971 0.971 0.97 0.968 0.966 0.963 0.96 0.957 0.953 0.948 0.943 0.937 0.931 0.924 0.917 0.909 0.9 0.892 0.882 0.872 0.862 0.851
0.845 0.856 0.867 0.877 0.886 0.895 0.903 0.911 0.918 0.925 0.931 0.937 0.942 0.947 0.951 0.955 0.958 0.96 0.962 0.964 0.965 0.966 0.966 0.965 0.964 0.962 0.96 0.958 0.955 0.951 0.947 0.942 0.937 0.931 0.925 0.918 0.911 0.903 0.895 0.886 0.877 0.867 0.856 0.845
0.839 0.85 0.86 0.87 0.88 0.888 0.897 0.905 0.912 0.919 0.925 0.931 0.936 0.941 0.945 0.948 0.951 0.954 0.956 0.958 0.959 0.959 0.959 0.959 0.958 0.956 0.954 0.951 0.948 0.945 0.941 0.936 0.931 0.925 0.919 0.912 0.905 0.897 0.888 0.88 0.87 0.86 0.85 0.839
0.832 0.843 0.854 0.864 0.873 0.882 0.89 0.898 0.905 0.912 0.918 0.924 0.929 0.934 0.938 0.942 0.945 0.947 0.949 0.951 0.952 0.953 0.953 0.952 0.951 0.949 0.947 0.945 0.942 0.938 0.934 0.929 0.924 0.918 0.912 0.905 0.898 0.89 0.882 0.873 0.864 0.854 0.843 0.832
0.825 0.836 0.846 0.856 0.866 0.874 0.883 0.891 0.898 0.905 0.911 0.917 0.922 0.926 0.931 0.934 0.937 0.94 0.942 0.944 0.945 0.945 0.945 0.945 0.944 0.942 0.94 0.937 0.934 0.931 0.926 0.922 0.917 0.911 0.905 0.898 0.891 0.883 0.874 0.866 0.856 0.846 0.836 0.825
0.817 0.828 0.839 0.848 0.858 0.867 0.875 0.883 0.89 0.897 0.903 0.909 0.914 0.919 0.923 0.926 0.93 0.932 0.934 0.936 0.937 0.937 0.937 0.937 0.936 0.934 0.932 0.93 0.926 0.923 0.919 0.914 0.909 0.903 0.897 0.89 0.883 0.875 0.867 0.858 0.848 0.839 0.828 0.817
0.809 0.82 0.83 0.84 0.849 0.858 0.867 0.874 0.882 0.888 0.895 0.9 0.906 0.91 0.915 0.918 0.921 0.924 0.926 0.928 0.929 0.929 0.929 0.929 0.928 0.926 0.924 0.921 0.918 0.915 0.91 0.906 0.9 0.895 0.888 0.882 0.874 0.867 0.858 0.849 0.84 0.83 0.82 0.809
0.8 0.811 0.821 0.831 0.841 0.849 0.858 0.866 0.873 0.88 0.886 0.892 0.897 0.901 0.906 0.909 0.912 0.915 0.917 0.919 0.92 0.92 0.92 0.92 0.919 0.917 0.915 0.912 0.909 0.906 0.901 0.897 0.892 0.886 0.88 0.873 0.866 0.858 0.849 0.841 0.831 0.821 0.811 0.8
