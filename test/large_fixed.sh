#!/bin/sh
# Plans a large hostel in which the matron has fixed some girls and closed some beds.
exec python3 "$(dirname "$0")"/large.py 600 fixed
