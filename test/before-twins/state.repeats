.™d´my +QäwyÝË’
±t|®÷\Ï´Š^eî)&ö@