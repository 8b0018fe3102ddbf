# Reading in the Shade

An HTTP service that books a beach library's mats and tables by where the shade will fall.
