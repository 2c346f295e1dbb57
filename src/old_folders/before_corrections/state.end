
792871043 11430 30 2 4570
