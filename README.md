# Shops That Take Vouchers

An HTTP service that admits shops to a meal voucher network from their sales mix.
