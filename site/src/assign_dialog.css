/* Two addresses may differ only at their ends, so a long one wraps and isn't cut short. */
.email, .alert { white-space: normal; overflow-wrap: anywhere }
